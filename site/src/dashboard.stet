// What's below the trail during a ride: the controls, the two horses and the gauges.
import ./controls { HoldButton }
import ./game
import ./gauges { Gauge }
import ./rules/change { Measure }
import ./rules/horse { full_wind }
import ./rules/loose { frayed_nerves }
import ./rules/route { route_length }
import ./words

pub view Dashboard() {
  <section class="dashboard">
    <div class="pad stride-pad">
      <HoldButton control={:lengthen}/>
      <HoldButton control={:shorten}/>
      <StepButton/>
    </div>
    <div class="panel">
      <div class="horses"><Mount/><NextHorse/></div>
      if game.ride.station() is none {
        left = max(route_length - game.ride.mount.along, 0)
        <p class="last-leg">"{words.distance(left)} to {game.ride.route.town}"</p>
      } else {
        for measure in Measure.all { <Gauge ride={game.ride} measure={measure}/> }
      }
    </div>
    <div class="pad rein-pad">
      <HoldButton control={:rein}/>
      <HoldButton control={:steer_up}/>
      <HoldButton control={:steer_down}/>
      <HoldButton control={:urge}/>
    </div>
  </section>
}

// A step is timed by the press, and not the release. A click with no count comes from a keyboard.
view StepButton() {
  <button
    class="plain control step"
    class.ready={game.ride.is_ready()}
    aria-label="Step across"
    aria-pressed={game.ride.is_press_waiting()}
    on.pointerdown={if event.button == 0 { game.step_across() }}
    on.click={if event.click_count == 0 { game.step_across() }}
  >
    <b class="key">"Space"</b>
    <span>"Step across"</span>
  </button>
}

view Mount() {
  mount = game.ride.mount

  <div class="horse mount">
    <p>
      <b>{mount.nature.name}</b>
      " {words.pace(mount.speed)} "
      <small>{words.stride(mount.nature.stride)}</small>
    </p>
    <Level label="Wind" percent={mount.wind * 100 / full_wind}/>
  </div>
}

view NextHorse() {
  station = game.ride.station() else return

  <div class="horse fresh">
    <p>
      <b>{station.horse.name}</b>
      " {station.horse.shyness.name} "
      <small>{words.stride(station.horse.stride)}</small>
    </p>
    <Level label="Nerves" percent={(game.ride.fresh?.nerves else 0) * 100 / frayed_nerves}/>
  </div>
}

view Level(label: Str, percent: Int) {
  <div class="level" role="meter" aria-label={label} aria-valuenow={percent}>
    {label}
    <span><i style.width="{percent}%"></i></span>
  </div>
}
