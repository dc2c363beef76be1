import widgets/toasts
import ./panels/banner { Banner }
import ./panels/sequence { Sequence }
import ./panels/transport { Transport }
import ./scene/scenery { Scenery }
import ./scene/wall { Wall }

view Page() {
  <main class="page">
    <section class="crag" aria-label="The cliff">
      <div class="stage"><Scenery/><Wall/><Banner/></div>
      <Transport/>
    </section>
    <aside class="notebook">
      <header>
        <h1>"A Line Worth Climbing"</h1>
        <p>"Draw a line up the cliff. It sprouts holds, and the climber shows that they go."</p>
      </header>
      <Sequence/>
    </aside>
    <toasts.ToastList/>
  </main>
}
