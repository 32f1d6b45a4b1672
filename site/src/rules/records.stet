// The best delivery on each route that has been ridden.
import json { Json }
import ./route { Seed }

pub data Delivery { route: Seed, ticks: u32, changes: u8 }
pub Delivery is Json

pub data Records { best: List<Delivery> = [] }
pub Records is Json

pub fn Records.best_on(self, route: Seed) -> Delivery? {
  @best.first_where(delivery => delivery.route == route)
}

pub fn Records.add(edit self, delivery: Delivery) {
  // The new time, and every old one, is either kept or beaten on its own route.
  claim any kept in @best {
    kept.route == delivery.route and kept.ticks <= delivery.ticks
  }

  claim every earlier in old @best {
    any kept in @best { kept.route == earlier.route and kept.ticks <= earlier.ticks }
  }

  // The time that's shown for this route is the quicker of the two, and no other route's changes.
  spec earlier_best = (old self).best_on(delivery.route)
  claim @best_on(delivery.route)
    == if earlier_best is some(best) and best.ticks <= delivery.ticks {
      earlier_best
    } else {
      some(delivery)
    }

  claim every route: Seed {
    route == delivery.route or @best_on(route) == (old self).best_on(route)
  }

  match @best.find_where(other => other.route == delivery.route) {
    some(index) => if delivery.ticks < @best[index].ticks { @best[index] = delivery }
    none => @best.push(delivery)
  }
}

// What's saved, before any of its rows has been read.
data Unread is Json { best: List<json.RawJson> = [] }

// A row is read as a logbook of one, since Records is the type whose layout saved/ keeps track of.
fn read_row(row: json.RawJson) -> Delivery? {
  (try json.try_decode<Records>("\{\"best\":[{row.text()}]}")).best.first()
}

// Skips each row that can't be read. Returns none if the text isn't a logbook at all.
pub fn read_saved(text: Str) -> Records? {
  spec saved = json.try_decode<Unread>(text)
  claim (result is none) == (saved is none)

  // Each time that can be read is kept, or beaten on its own route, whatever the other rows hold,
  claim if saved is some(rows) and result is some(records) {
    every row in rows.best {
      if read_row(row) is some(readable) {
        any kept in records.best {
          kept.route == readable.route and kept.ticks <= readable.ticks
        }
      }
    }
  }

  // and no time is made up.
  claim if saved is some(rows) and result is some(records) {
    every kept in records.best {
      any row in rows.best { read_row(row) == some(kept) }
    }
  }

  var records = Records {}
  for row in (try json.try_decode<Unread>(text)).best {
    if read_row(row) is some(delivery) { records.add(delivery) }
  }

  records
}

test "each route keeps its quickest delivery" {
  var records = Records {}
  records.add(Delivery { route: 7, ticks: 9_000, changes: 3 })
  records.add(Delivery { route: 8, ticks: 7_000, changes: 5 })
  records.add(Delivery { route: 7, ticks: 8_000, changes: 4 })
  records.add(Delivery { route: 7, ticks: 8_500, changes: 5 })
  expect records.best_on(7) == Delivery { route: 7, ticks: 8_000, changes: 4 }
  expect records.best.size == 2 and records.best_on(9) is none
}
