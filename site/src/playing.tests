// Steps that the page tests share.
import test_tabs { BrowserTab, css, open_tab, wait }

// Phones held both ways, a tablet and a laptop.
pub const screens = [
  (320, 568), (360, 640), (390, 844), (568, 320), (667, 375), (844, 390), (768, 1024), (1280, 800),
]

// Each tempo's button, and how many quarters of full speed it should give.
pub table TempoButton | label: Str            | quarters: Int {
  full                | "Full speed"          | 4
  three_quarter       | "Three-quarter speed" | 3
  half                | "Half speed"          | 2
}

pub const tempo_buttons = TempoButton.all.map(tempo => Text(tempo.label))
pub const card_buttons = tempo_buttons + ["Done", "Next station", "Again"]

// Each station's "Practice this", and then the footer.
pub fn slip_buttons() -> List<Text> {
  List.filled_by(5, at => css(".change:nth-child({at + 1}) button"))
    + ["Close", "New route", "Ride it again"]
}

// A small window and few frames make a ride quick to paint. A frame is then five ticks.
pub fn open_game(address: Str = "/") -> BrowserTab {
  tab = open_tab(address)
  tab.resize(390, 640)
  tab.set_frame_rate(10)
  wait(300ms)
  tab
}

pub fn start_ride(address: Str = "/") -> BrowserTab {
  tab = open_game(address)
  tab.click("Take the mail")
  tab
}

pub fn is_held(tab: BrowserTab, control: Str) -> Bool {
  tab.attribute(control, "aria-pressed") == "true"
}

// This reads the Sound button, even from behind a dialog.
pub fn is_sound_on(tab: BrowserTab) -> Bool {
  pressed = tab.attribute(css("[aria-label=Sound]"), "aria-pressed")
  expect pressed == "true" or pressed == "false"
  pressed == "true"
}

pub fn messages(tab: BrowserTab) -> List<Text> { tab.texts(css(".toast span")) }

pub fn number_in(tab: BrowserTab, selector: Str, attribute: Str) -> F64 {
  (tab.attribute(css(selector), attribute) else "").to_float() else panic("that isn't a number")
}

pub fn is_inside(tab: BrowserTab, inner: Str, outer: Str) -> Bool {
  (part, whole) = (tab.bounding_box(css(inner)), tab.bounding_box(css(outer)))
  whole.x <= part.x
    and part.x + part.width <= whole.x + whole.width
    and whole.y <= part.y
    and part.y + part.height <= whole.y + whole.height
}

pub fn ride_to_town(tab: BrowserTab) {
  tab.key_down("right")
  for _ in 0..30 {
    if tab.count(css(".slip")) == 1 { return }
    wait(10s)
  }

  panic("the mail never arrived")
}

// Starts a try from the title's list of stations.
pub fn start_try(station: Str, route: Int = 7, tempo: Str? = none) -> BrowserTab {
  tab = open_game()
  tab.type("Route", "{route}")
  tab.click("Practice")
  if tempo is some(label) { tab.click(label) }
  tab.click(css(".stations b", text: station))
  tab
}

pub fn wait_for_card(tab: BrowserTab) {
  for _ in 0..60 {
    if tab.count(css(".try-card")) == 1 { return }
    wait(2s)
  }

  panic("the try never ended")
}
