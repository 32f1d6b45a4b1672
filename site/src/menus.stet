// The title, and the dialog of a paused ride.
import widgets/dialog { Dialog }
import widgets/shortcuts { KeyCaps }
import ./game

pub view Title() {
  <hgroup class="title">
    <p>"The Overland Mail presents"</p>
    <h1>"Changing Horses " <em>"at a Gallop"</em></h1>
  </hgroup>
}

pub view Briefing() {
  <section class="briefing">
    <p class="pitch">
      "The mail is late, so you'll change horses five times " <b>"without stopping."</b>
      " A groom lets each one go ahead of you."
    </p>
    <HowToRide/>
    <div class="setting-out">
      <button class="primary" autofocus on.click={game.start()}>"Take the mail"</button>
    </div>
  </section>
}

view HowToRide() {
  <ol class="how">
    <li><b>"Draw alongside"</b><span><KeyCaps keys="up"/><KeyCaps keys="down"/>"steer"</span></li>
    <li>
      <b>"Match its speed"</b><span><KeyCaps keys="left"/><KeyCaps keys="right"/>"rein, urge"</span>
    </li>
    <li>
      <b>"Match its stride"</b><span><KeyCaps keys="a"/><KeyCaps keys="d"/>"longer, shorter"</span>
    </li>
    <li><b>"Step across"</b><span><KeyCaps keys="space"/>"on three greens"</span></li>
  </ol>
}

pub view Paused() {
  <Dialog class="paused" aria-label="Paused" on.close={game.resume()}>
    <h2>"Paused"</h2>
    <HowToRide/>
    <p>
      "Hard riding spends a horse's wind, and it slows once half is gone. Rush at a loose horse or "
      "lean on it, and it will shy. The shyer ones won't let you linger, either."
    </p>
    <footer>
      <button on.click={game.show_title()}>"Give up"</button>
      <button on.click={game.start()}>"Start over"</button>
      <button class="primary" autofocus on.click={game.resume()}>"Ride on"</button>
    </footer>
  </Dialog>
}
