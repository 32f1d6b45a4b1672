// A game in which the player rides a mail relay, and changes horses without stopping.
import widgets/toasts { ToastList }
import ./card { Card }
import ./controls
import ./dashboard { Dashboard }
import ./game
import ./hints
import ./keys
import ./logbook
import ./menus
import ./news
import ./slip { Slip }
import ./stage { Stage }
import ./top_bar { TopBar }

// Practice never changes the logbook. Only a delivery does, and that requires a timed ride.
claim never uses logbook.record except [game.deliver]

// No message is shown in a way that would leave it up beside a newer one.
claim never uses toasts.show
claim never uses toasts.show_with_button except [news.announce]

view Page() {
  <main
    class="game light"
    tabindex="-1"
    on.keydown={keys.press(event)}
    on.keyup={controls.release_key(event)}
  >
    <div class="stage">
      <Stage/>
      if game.phase == :title { <menus.Title/> } else { <TopBar/> }
      if game.phase == :riding {
        hint = hints.next_move(game.ride)
        <p class="hint" class.ready={game.ride.is_ready()} class.long={hints.is_long(hint)}>
          {hint}
        </p>
      }
    </div>
    if game.phase == :title { <menus.Briefing/> } else { <Dashboard/> }
    if game.phase == :paused { <menus.Paused/> }
    if game.phase == :delivered { <Slip ride={game.ride}/> }
    if game.phase == :card and game.tries is some(tries) {
      <Card tries={tries} route={game.ride.route}/>
    }
    <ToastList/>
  </main>
}
