// Four Red Gapes: help a pair of choughs to raise an uneven brood.
import widgets/toasts
import ./game
import ./panels/gates { Gates }
import ./panels/masthead { Masthead }
import ./scene/landscape { Landscape }
import ./scene/nest { Nest }

view Page() {
  <main class.paused={not game.is_playing}>
    <Masthead/>
    <div class="stage">
      <Landscape/>
      <div class="telescope"><Nest/></div>
      <div class="patches"><Gates/></div>
    </div>
    <toasts.ToastList/>
  </main>
}
