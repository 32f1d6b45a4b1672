// The title, and the dialog of a paused ride.
import icons { Icon }
import widgets/dialog { Dialog }
import widgets/shortcuts { KeyCaps }
import ./game
import ./keys
import ./logbook { Logbook }
import ./rules/route { Route, Seed }
import ./stations { StationList }

pub view Title() {
  <hgroup class="title">
    <p>"The Overland Mail presents"</p>
    <h1>"Changing Horses " <em>"at a Gallop"</em></h1>
  </hgroup>
}

pub view Briefing() {
  <section class="briefing">
    <p class="pitch">
      "The mail is late, so you'll change horses five times " <b>"without stopping."</b>
      " A groom lets each one go ahead of you."
    </p>
    <HowToRide/>
    <SettingOut/>
  </section>
}

view SettingOut() {
  var route: Seed? = game.ride.route.seed
  var shows_logbook = false
  var shows_stations = false

  <form class="setting-out" on.submit={if @route is some(seed) { game.start(seed) }}>
    <button class="primary" autofocus disabled={@route is none}>"Take the mail"</button>
    <button
      type="button"
      class="practice"
      disabled={@route is none}
      on.click={@shows_stations = true}
    >
      "Practice"
    </button>
    <label>"Route" <input inputmode="numeric" placeholder="1–9999" value={edit @route}/></label>
    <button
      type="button"
      class="icon"
      aria-label="Pick a route at random"
      on.click={@route = game.random_route()}
    >
      <Icon name={icons.dices}/>
    </button>
    <button type="button" on.click={@shows_logbook = true}>"Logbook"</button>
  </form>
  if @shows_stations and @route is some(seed) {
    <StationList route={Route(seed)} on.close={@shows_stations = false}/>
  }
  if @shows_logbook {
    <Logbook on.choose={game.start(value)} on.close={@shows_logbook = false}/>
  }
}

view HowToRide() {
  <ol class="how">
    <li><b>"Draw alongside"</b><span><KeyCaps keys="up"/><KeyCaps keys="down"/>"steer"</span></li>
    <li>
      <b>"Match its speed"</b><span><KeyCaps keys="left"/><KeyCaps keys="right"/>"rein, urge"</span>
    </li>
    <li>
      <b>"Match its stride"</b><span><KeyCaps keys="a"/><KeyCaps keys="d"/>"longer, shorter"</span>
    </li>
    <li><b>"Step across"</b><span><KeyCaps keys="space"/>"on three greens"</span></li>
  </ol>
}

pub view Paused() {
  // The Escape that paused the ride may still be held down, and mustn't close this.
  <Dialog
    class="paused"
    aria-label="Paused"
    on.keydown={keys.press(event)}
    on.keydown.escape={if event.repeat { event.prevent_default() }}
    on.close={game.resume()}
  >
    <h2>"Paused"</h2>
    <HowToRide/>
    <p>
      "Hard riding spends a horse's wind, and it slows once half is gone. Rushing at a loose horse "
      "or leaning on it frays its nerves until it shies. The shyer ones mind if you linger, too."
    </p>
    <footer>
      <button on.click={game.leave()}>"Give up"</button>
      <button on.click={game.start_over()}>"Start over"</button>
      <button class="primary" autofocus on.click={game.resume()}>"Ride on"</button>
    </footer>
  </Dialog>
}
