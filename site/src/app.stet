// Four Red Gapes: help a pair of choughs to raise an uneven brood.
import widgets/dialog
import widgets/toasts
import widgets/tooltips
import ./clicks
import ./keys
import ./panels/cards { Cards }
import ./panels/field_notes { FieldNotes }
import ./panels/finale { Finale }
import ./panels/gates { Gates }
import ./panels/masthead { Masthead }
import ./panels/narrator { Narrator }
import ./panels/restart
import ./panels/weighing { Weighing }
import ./rules/advice
import ./rules/flight
import ./scene/landscape { Landscape }
import ./scene/nest { Nest }
import ./state/clock
import ./state/game
import ./state/saving

// Every save goes by the one function that looks for a newer season first. All that's stored
// besides is which window was used last.
claim never uses Storage.set except [saving.save_without_turn, saving.take_turn]

// No button replaces the season with a fresh one until the player has said yes to a question.
claim before game.start(_) { dialog.confirm returned true }

view Page() {
  <clicks.Main class="game" class.paused={not clock.is_playing} on.keydown={keys.press(event)}>
    <Masthead/>
    <div class="desk">
      <div class="outdoors">
        if flight.of_season(game.season) is some(flights) {
          <Finale flights={flights}/>
        } else {
          <Narrator says={advice.for_now(game.season)}/>
          <Stage/>
          <Cards/>
        }
      </div>
      <FieldNotes/>
    </div>
    if game.season.rope == :at_nest and game.visits.last() is some(visit) {
      <Weighing visit={visit} key="{game.season.seed} {visit.at}"/>
    }
    <restart.Question/>
    <toasts.ToastList/>
    <tooltips.Tooltips popup_class="tip"/>
  </clicks.Main>
}

view Stage() {
  <div class="stage">
    <Landscape/>
    <div class="telescope"><Nest/></div>
    <div class="patches"><Gates/></div>
  </div>
}
