import widgets/toasts
import widgets/tooltips
import ./gestures
import ./keyboard
import ./panels/banner { Banner }
import ./panels/fitting { Fitting }
import ./panels/sequence { Sequence }
import ./panels/toolbar { Toolbar }
import ./panels/topo { Topo }
import ./panels/transport { Transport }
import ./scene/scenery { Scenery }
import ./scene/wall { Wall }

view Page() {
  <main
    class="page"
    on.keydown={keyboard.press(event)}
    on.pointerdown={gestures.press_on_page(event)}
  >
    <section class="crag" aria-label="The cliff">
      <div class="stage"><Banner/><div class="picture"><Scenery/><Wall/></div></div>
      <Transport/>
    </section>
    <aside class="notebook">
      <header>
        <h1>"A Line Worth Climbing"</h1>
        <p>
          "Draw a line up the cliff, and it sprouts holds. Go slowly for delicate moves, or flick for a swing."
        </p>
      </header>
      <Toolbar/>
      <Fitting/>
      <Topo/>
      <Sequence/>
    </aside>
    <keyboard.Help/>
    <toasts.ToastList/>
    <tooltips.Tooltips/>
  </main>
}
