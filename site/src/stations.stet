// The list of a route's stations, from which to choose one to practice.
import widgets/dialog { Dialog }
import ./game
import ./keys
import ./rules/change { Measure, limits_for }
import ./rules/route { Route }
import ./tempo { TempoButtons }
import ./words

pub view StationList(route: Route, on.close) {
  <Dialog
    class="stations"
    aria-label="Practice"
    on.keydown={keys.press(event)}
    on.close={on.close()}
  >
    <h2>"Practice on route {route.seed}"</h2>
    <TempoButtons/>
    <ol>
      for index, station in route.stations key index {
        limits = limits_for(station.horse.shyness)
        <li>
          <button class="plain" on.click={game.practice_from_title(route, index)}>
            <b>{station.name}</b>
            " "
            <span>"{station.horse.name}, {station.horse.shyness.name}"</span>
            " "
            <small>
              "Limits: {Measure.all.map(measure => words.amount(limits, measure)).join(", ")}"
            </small>
          </button>
        </li>
      }
    </ol>
    <footer><button on.click={on.close()}>"Close"</button></footer>
  </Dialog>
}
