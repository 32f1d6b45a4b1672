// Steps that the page tests share.
import test_tabs { BrowserTab, css, open_tab, wait }
import ./rules/horse { Aids }

// Phones held both ways, a tablet and a laptop.
pub const screens = [
  (320, 568), (360, 640), (390, 844), (568, 320), (667, 375), (844, 390), (768, 1024), (1280, 800),
]

// A small window and few frames make a ride quick to paint. A frame is then five ticks.
pub fn open_game(address: Str = "/") -> BrowserTab {
  tab = open_tab(address)
  tab.resize(390, 640)
  tab.set_frame_rate(10)
  wait(300ms)
  tab
}

pub fn start_ride(address: Str = "/") -> BrowserTab {
  tab = open_game(address)
  tab.click("Take the mail")
  tab
}

pub fn is_held(tab: BrowserTab, control: Str) -> Bool {
  tab.attribute(control, "aria-pressed") == "true"
}

const keys_for_hints: List<(Text, Text)> = [
  ("urge on", "right"),
  ("rein in", "left"),
  ("steer up", "up"),
  ("steer down", "down"),
  ("lengthen", "a"),
  ("shorten", "d"),
]

pub fn keys_named_in(hint: Str) -> List<Text> {
  keys_for_hints.filter(pair => hint.lower_ascii().contains(pair.0)).map(pair => pair.1)
}

const aids_for_words: List<(Text, Aids)> = [
  ("urge on", Aids { pace: 1 }),
  ("rein in", Aids { pace: -1 }),
  ("steer up", Aids { steer: -1 }),
  ("steer down", Aids { steer: 1 }),
  ("lengthen", Aids { stride: 1 }),
  ("shorten", Aids { stride: -1 }),
]

pub fn aids_named_in(hint: Str) -> Aids {
  lower = hint.lower_ascii()
  named = aids_for_words.filter(pair => lower.contains(pair.0)).map(pair => pair.1)
  Aids {
    pace: named.sum(aids => aids.pace),
    steer: named.sum(aids => aids.steer),
    stride: named.sum(aids => aids.stride),
  }
}

// Rides by the page's own words, until they say to step across.
pub fn follow_hints(tab: BrowserTab) {
  for _ in 0..400 {
    hint = tab.texts(css(".hint"))[0]
    if hint == "Step across!" { return }
    keys = keys_named_in(hint)
    for key in keys { tab.key_down(key) }
    wait(if keys.is_empty() and hint.ends_with(" m") { 1s } else { 200ms })
    for key in keys { tab.key_up(key) }
  }

  panic("the hints never said to step")
}

pub fn ride_to_town(tab: BrowserTab) {
  tab.key_down("right")
  for _ in 0..30 {
    if tab.count(css(".slip")) == 1 { return }
    wait(10s)
  }

  panic("the mail never arrived")
}

// Starts a try at one of route 7's stations, from the title.
pub fn start_try(station: Str, tempo: Str? = none) -> BrowserTab {
  tab = open_game()
  tab.type("Route", "7")
  tab.click("Practice")
  if tempo is some(label) { tab.click(label) }
  tab.click(css(".stations b", text: station))
  tab
}

pub fn wait_for_card(tab: BrowserTab) {
  for _ in 0..60 {
    if tab.count(css(".try-card")) == 1 { return }
    wait(2s)
  }

  panic("the try never ended")
}
