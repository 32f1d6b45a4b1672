// Steps that the page tests share.
import test_tabs { BrowserTab, open_tab, wait }

// A small window and few frames make a ride quick to paint. A frame is then five ticks.
pub fn open_game(address: Str = "/") -> BrowserTab {
  tab = open_tab(address)
  tab.resize(390, 640)
  tab.set_frame_rate(10)
  wait(300ms)
  tab
}

pub fn start_ride(address: Str = "/") -> BrowserTab {
  tab = open_game(address)
  tab.click("Take the mail")
  tab
}

pub fn is_held(tab: BrowserTab, control: Str) -> Bool {
  tab.attribute(control, "aria-pressed") == "true"
}
