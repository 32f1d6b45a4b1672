// The rider who follows the hints, in three forms:
//
// - `ride_by_hints` rides the rules alone, at once or late. It's quick enough for whole routes.
// - `follow_hints` rides a tab by what it shows. Use it to get a page to "Step across!".
// - `as_hinted` gives one tick's aids. To ride a tab to an exact tick, pass it to a `Shadowed`.
import test_tabs { BrowserTab, css, wait }
import ./hints { next_move }
import ./rules/horse { Aid, Aids }
import ./rules/ride { Ride }

// Each key, the words that ask for it, and what it should do. This is written out here, so that it
// checks the page's own tables.
table Key | words: Str   | pace: Aid | steer: Aid | stride: Aid {
  right   | "urge on"    | 1         | 0          | 0
  left    | "rein in"    | -1        | 0          | 0
  up      | "steer up"   | 0         | -1         | 0
  down    | "steer down" | 0         | 1          | 0
  a       | "lengthen"   | 0         | 0          | 1
  d       | "shorten"    | 0         | 0          | -1
}

pub fn aids_named_in(hint: Str) -> Aids {
  lower = hint.lower_ascii()
  named = Key.all.filter(key => lower.contains(key.words))
  Aids {
    pace: named.sum(key => key.pace),
    steer: named.sum(key => key.steer),
    stride: named.sum(key => key.stride),
  }
}

fn Key.is_part_of(self, aids: Aids) -> Bool {
  @pace * aids.pace > 0 or @steer * aids.steer > 0 or @stride * aids.stride > 0
}

// Holds the keys for these aids, and then lets them go.
pub fn hold(tab: BrowserTab, aids: Aids, time: Duration) {
  keys = Key.all.filter(key => key.is_part_of(aids))
  for key in keys { tab.key_down(key.name) }
  wait(time)
  for key in keys { tab.key_up(key.name) }
}

pub fn as_hinted(ride: Ride) -> Aids { aids_named_in(next_move(ride)) }

// One tick of doing as a hint says, which may be to step across.
pub fn obey(edit ride: Ride, hint: Str) {
  if hint == "Step across!" { _ = ride.step_across() }
  ride.tick(aids_named_in(hint))
}

// Obeys each hint `delay` ticks after it shows. Until the first one gets through, the rider does as
// `meanwhile` says.
pub fn ride_by_hints(
  take ride: Ride,
  is_there: fn(Ride) -> Bool,
  delay: Int,
  meanwhile: Str = "",
) -> Ride {
  var unheard = List.filled(delay, Text(meanwhile))
  while not is_there(ride) {
    unheard.push(next_move(ride))
    obey(edit ride, unheard.remove(0))
  }

  ride
}

// Stops when the hint says to step across, and leaves that step to the test.
pub fn follow_hints(tab: BrowserTab) {
  for _ in 0..400 {
    hint = tab.texts(css(".hint"))[0]
    if hint == "Step across!" { return }

    // A hint that ends with the way to the next station asks for nothing, and can be left longer.
    hold(tab, aids_named_in(hint), if hint.ends_with(" m") { 1s } else { 200ms })
  }

  panic("the hints never said to step")
}
