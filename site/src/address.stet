// The sketch is kept in the page's address, so a reload keeps it and a link shares it.
import browser
import router
import widgets/toasts
import ./editor
import ./rules/link
import ./studio

// The daydream that greets someone who arrives without a link.
const welcome_seed = 1

// The last code that this page put in the address, which isn't news when it's heard back.
var written = ""

task open_link {
  restart on router.fragment()

  code = router.fragment()
  if code.is_empty() {
    if studio.is_untouched { editor.dream(welcome_seed) }
    return
  }

  if code == @written { return }
  if link.read_sketch(code) is some(drawing) {
    editor.open(drawing)
  } else {
    toasts.show("That link's route couldn't be read.", kind: :warning)
  }
}

// Browsers limit how often an address may change, so this waits for a burst of changes to end.
task write_link {
  restart on studio.saved

  if studio.is_untouched { return }
  await sleep(200ms)
  write_address()
}

fn write_address() {
  @written = link.write(studio.saved)
  router.replace("#{@written}")
}

pub action copy_link() {
  skip if running

  write_address()
  if await Clipboard.write(window.location.href) {
    toasts.show("The link to this route was copied.", kind: :success)
  } else {
    toasts.show("Copy the page's address to share this route.")
  }
}
