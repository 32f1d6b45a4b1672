// The card that says how a try went.
import widgets/dialog { AlertDialog }
import ./game
import ./keys
import ./rules/change { Measure }
import ./rules/practice { Practice, Score }
import ./rules/route { Route }
import ./slip { AtStation }
import ./tempo { TempoButtons }
import ./words

pub view Card(tries: Practice, route: Route) {
  score = tries.score
  (some(outcome), some(station)) = (score.outcome, route.stations.get(tries.station)) else return

  <AlertDialog
    class="try-card"
    aria-label="Practice card"
    on.keydown={press(event)}
    on.close={game.leave()}
  >
    // The focus starts here, so that a late press of Space neither presses a button nor scrolls.
    <header tabindex="-1" autofocus on.keydown.space.prevent={}>
      <hgroup>
        <p>"Practice · Route {route.seed}"</p>
        <h2>"Made {tries.made} of {tries.finished}"</h2>
      </hgroup>
      <p class="total">{words.clock(score.ticks)}</p>
    </header>
    <div class="changes">
      <article class="change">
        <AtStation station={station} outcome={outcome}/>
        if outcome == :missed {
          <p class="work-on">"Work on: {words.measure_name(score.green.weakest())}"</p>
        }
      </article>
      <Tally score={score}/>
    </div>
    <TempoButtons/>
    <footer>
      <button on.keydown.enter={event.stop_propagation()} on.click={game.leave()}>"Done"</button>
      if tries.has_next() {
        <button on.keydown.enter={event.stop_propagation()} on.click={game.practice_next_station()}>
          "Next station"
        </button>
      }
      <button class="primary" on.click={game.start_over()}>"Again"</button>
    </footer>
  </AlertDialog>
}

// Enter is "Again", except on a button that keeps that key for itself.
fn press(event: KeyEvent) {
  if event.key != "Enter" or event.shift { return keys.press(event) }
  event.prevent_default()
  if not event.repeat { game.start_over() }
}

view Tally(score: Score) {
  <dl class="tally">
    <div><dt>"False steps"</dt><dd>{score.false_steps}</dd></div>
    <div><dt>"Stumbles"</dt><dd>{score.stumbles}</dd></div>
    for measure in Measure.all {
      <div>
        <dt>"{words.measure_name(measure)} green"</dt>
        <dd>{words.seconds(score.green.part(measure))}</dd>
      </div>
    }
    <div><dt>"All three green"</dt><dd>{words.seconds(score.green.together)}</dd></div>
  </dl>
}
