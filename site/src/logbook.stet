// The best times, which are kept in the browser.
import fields
import storage
import extra/data_table
import widgets/dialog { Dialog }
import ./keys
import ./rules/records { Delivery, Records, read_saved }
import ./rules/ride { Ride }
import ./rules/route { Seed }
import ./words

live saved = storage.slot("records", Records {}, from_text: read_saved)

pub fn record(ride: Ride) {
  (ticks, changes) = (u32(ride.ticks), u8(ride.changes_made()))
  delivery = Delivery { route: ride.route.seed, ticks, changes }
  @saved.change(records => records.add(delivery))
}

pub fn best_time(route: Seed) -> Text? {
  @saved.value.best_on(route).map(delivery => words.clock(delivery.ticks))
}

data Row { route: Seed, time: Int, changes: Int }
pub Row is fields.Fields

pub view Logbook(on.choose: Seed, on.close) {
  live rows = @saved.value.best.map(best => Row {
    route: best.route,
    time: best.ticks,
    changes: best.changes,
  })

  live columns = [
    data_table.column("route", "Route", width: 90),
    data_table.column("time", "Best time", width: 95, numeric: true),
    data_table.column("changes", "Changes", width: 85, numeric: true),
  ]
  live table =
    data_table.table(@rows, row => "{row.route}", @columns, default_sort: "time", is_paged: false)

  <Dialog class="logbook" aria-label="Logbook" on.keydown={keys.press(event)} on.close={on.close()}>
    <h2>"Logbook"</h2>
    <data_table.Table
      table={@table}
      label="Best times"
      empty="No mail delivered yet."
      cards={false}
      style.max-height="50vh"
    >
      view cell(row, field) {
        match field {
          "route" => <button class="link" on.click={on.choose(row.route)}>
            "Route {row.route}"
          </button>
          "time" => "{words.clock(row.time)}"
          else => "{row.changes}"
        }
      }
    </data_table.Table>
    <footer><button on.click={on.close()}>"Close"</button></footer>
  </Dialog>
}
