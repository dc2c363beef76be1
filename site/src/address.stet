// The sketch is kept in the page's address, so a reload keeps it and a link shares it.
import browser
import router
import widgets/toasts
import ./editor
import ./rules/daydream
import ./rules/link { Opened }
import ./rules/sketch { Sketch }
import ./studio

// The daydream that greets someone who arrives without a link.
const welcome_seed = 1

// What an address with this code stands for. It's none if the link is broken.
fn opened_by(code: Str) -> Opened? {
  if code.is_empty() {
    Opened { sketch: Sketch { marks: daydream.line_for(welcome_seed) } }
  } else {
    link.open(code)
  }
}

// A link gives back the very sketch that it was copied from.
tested claim link.open(link.write(studio.saved)) == Opened { sketch: studio.saved }

task open_link {
  restart on router.fragment()

  // What this page put in the address isn't news.
  if router.arrival == :replaced { return }
  if opened_by(router.fragment()) is some(opened) {
    editor.open(opened.sketch)
    if opened.has_lost_tweaks {
      toasts.show(
        "That link's changes were dropped, because its holds are now set differently.",
        kind: :warning,
        duration: 10s,
      )
    }
  } else {
    toasts.show("That link's route couldn't be read.", kind: :warning)
  }
}

// Browsers limit how often an address may change, so this waits for a burst of changes to end.
task write_link {
  restart on studio.saved, router.fragment()

  await sleep(200ms)
  after_reload = opened_by(router.fragment()) else Opened { sketch: Sketch {} }
  if after_reload != Opened { sketch: studio.saved } { write_address() }
}

fn write_address() { router.replace("#{link.write(studio.saved)}") }

pub action copy_link() {
  skip if running

  write_address()
  if await Clipboard.write(window.location.href) {
    toasts.show("The link to this route was copied.", kind: :success)
  } else {
    toasts.show("Copy the page's address to share this route.")
  }
}
