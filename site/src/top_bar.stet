// The clock and the map of the route, above the trail.
import icons { Icon }
import ./game
import ./rules/ride { Outcome }
import ./rules/route { due_ticks, route_length, station_count }
import ./sound
import ./tempo
import ./touches
import ./words

pub view TopBar() {
  <header class="top-bar">
    <p class="clock">
      <b role="timer">{words.clock(game.tries?.score.ticks else game.ride.ticks)}</b>
      if game.tries is none {
        <small>"Due at {words.clock(due_ticks)}"</small>
      } else {
        <small>"Practice"</small>
        if tempo.chosen != :full { <small>{tempo.chosen.label}</small> }
      }
    </p>
    <RouteMap/>
    <BarButton aria-label="Sound" aria-pressed={sound.is_on} on.press={sound.toggle()}>
      <Icon name={if sound.is_on { icons.volume_2 } else { icons.volume_x }}/>
    </BarButton>
    <BarButton aria-label="Pause" on.press={game.pause()}>
      <Icon name={icons.pause}/>
    </BarButton>
  </header>
}

// The other thumb may be on a riding control.
view BarButton(on.press, children: view(), ...button) {
  <button
    class="icon"
    on.pointerup={if touches.take_multi_touch_tap(event) { on.press() }}
    on.click={on.press()}
    ...
  >
    children()
  </button>
}

view RouteMap() {
  <div
    class="route-map"
    role="img"
    aria-label="{game.ride.outcomes.size} of {station_count} stations behind you"
  >
    for index, station in game.ride.route.stations key index {
      outcome: read Outcome? = game.ride.outcomes.get(index)
      is_marked = game.tries is none or game.tries?.station == index
      <i
        class.changed={is_marked and outcome is some(:changed(_))}
        class.missed={is_marked and outcome is some(:missed)}
        style.left="{percent_along(station.along)}%"
      ></i>
    }
    <span class="mail" style.left="{percent_along(game.ride.mount.along)}%">
      <Icon name={icons.mail}/>
    </span>
    <small>{game.ride.route.town}</small>
  </div>
}

fn percent_along(along: Int) -> F64 { F64(along * 1_000 / route_length) / 10.0 }
