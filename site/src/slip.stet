// The delivery slip, with the time and a hoofprint diagram for every change.
import widgets/dialog { AlertDialog }
import ./diagram { Diagram, Track }
import ./game
import ./keys
import ./logbook
import ./rules/change { Measure }
import ./rules/ride { Crossing, Outcome, Ride }
import ./rules/route { Station, due_ticks }
import ./words

pub view Slip(ride: Ride) {
  // The Escape that closed a try's card may still be held down, and mustn't close this.
  <AlertDialog
    class="slip"
    aria-label="Delivery slip"
    on.keydown={keys.press(event)}
    on.keydown.escape={if event.repeat { event.prevent_default() }}
    on.close={game.show_title()}
  >
    // The focus starts here, so that a late press of Space can't throw the slip away.
    <header tabindex="-1" autofocus>
      <hgroup>
        <p>"Overland Mail · Route {ride.route.seed}"</p>
        <h2>"Received at {ride.route.town}"</h2>
      </hgroup>
      <p class="total">{words.clock(ride.ticks)}</p>
      <Stamp ticks={ride.ticks}/>
    </header>
    <div class="changes">
      for index, outcome in ride.outcomes key index {
        station = ride.route.stations.get(index) else continue
        <article class="change">
          <AtStation station={station} outcome={outcome}/>
          <button aria-description={station.name} on.click={game.practice_from_slip(index)}>
            "Practice this"
          </button>
        </article>
      }
      <Tally ride={ride}/>
    </div>
    <footer>
      <button on.click={game.show_title()}>"Close"</button>
      <button on.click={game.start(game.random_route())}>"New route"</button>
      <button class="primary" on.click={game.start_over()}>"Ride it again"</button>
    </footer>
  </AlertDialog>
}

view Stamp(ticks: Int) {
  <p class="stamp" class.late={ticks > due_ticks}>
    <b>
      if ticks > due_ticks { "Late" } else { "On time" }
    </b>
    <small>"due {words.clock(due_ticks)}"</small>
  </p>
}

pub view AtStation(station: Station, outcome: Outcome) {
  match outcome {
    :changed(crossing) => <Change station={station} crossing={crossing}/>
    :missed => <Miss station={station}/>
    :skipped => return
  }
}

view Change(station: Station, crossing: Crossing) {
  reading = crossing.reading()
  grade = reading.gap.grade(reading.limits)

  <h3>{station.name} <em class={grade.name}>{grade.label}</em></h3>
  <Hoofprints crossing={crossing}/>
  <p class="names">
    <b class="from">{crossing.from.nature.name}</b>
    " to "
    <b class="to">{crossing.to.nature.name}</b>
    " at {words.clock(crossing.ticks)}"
  </p>
  <dl>
    for measure in Measure.all {
      <div>
        <dt>{words.measure_name(measure)}</dt>
        <dd>"{words.amount(reading.gap, measure)} of {words.amount(reading.limits, measure)}"</dd>
      </div>
    }
  </dl>
}

view Miss(station: Station) {
  <h3>{station.name} <em class="missed">"Missed"</em></h3>
  <p class="no-prints">"{station.horse.name} went home unridden."</p>
}

view Hoofprints(crossing: Crossing) {
  drawn = Diagram(crossing)
  (from, to) = (drawn.from.horse, drawn.to.horse)

  <svg
    viewBox="0 0 {diagram.width} {diagram.height + diagram.bar_strip}"
    role="img"
    aria-label="The hoofprints of {crossing.from.nature.name} and {crossing.to.nature.name}"
  >
    <line class="leap" x1={from.x} y1={from.y} x2={to.x} y2={to.y}/>
    <g class="from"><Trail track={drawn.from}/></g>
    <g class="to"><Trail track={drawn.to}/></g>
    <path class="envelope" d={envelope} transform="translate({to.x} {to.y})"/>
    <ScaleBar/>
  </svg>
}

view ScaleBar() {
  <g class="scale-bar" transform="translate(10 {diagram.height + diagram.bar_strip / 2.0})">
    <path d="M0-4v8M0 0H{diagram.bar_length}m0-4v8"/>
    <text x={diagram.bar_length + 8.0} y="5">"{diagram.bar_meters} m"</text>
  </g>
}

const horseshoe = "M-4-3C7-8 7 8-4 3"
const envelope = "M-6-4h12v8h-12zl6 5l6-5"

view Trail(track: Track) {
  for index, spot in track.prints key index {
    <path class="shoe" d={horseshoe} transform="translate({spot.x} {spot.y})"/>
  }
  <circle cx={track.horse.x} cy={track.horse.y} r="11"/>
}

view Tally(ride: Ride) {
  <dl class="tally">
    <div><dt>"Changes made"</dt><dd>"{ride.changes_made()} of {ride.outcomes.size}"</dd></div>
    <div><dt>"False steps"</dt><dd>{ride.false_steps}</dd></div>
    <div><dt>"Stumbles"</dt><dd>{ride.stumbles}</dd></div>
    if logbook.best_time(ride.route.seed) is some(best) {
      <div><dt>"Best on this route"</dt><dd>{best}</dd></div>
    }
  </dl>
}
