import test_tabs { BrowserTab, css, role, wait }
import ./playing { is_inside, messages, number_in, open_game, screens, start_ride }
import ./riders { follow_hints }
import ./rules/route { Route }

with test_tabs

test "once the last horse has gone, the distance to town takes the gauges' place" {
  set_time_limit(3m)
  tab = start_ride("/?route=7")
  tab.set_frame_rate(5)
  tab.key_down("right")
  wait(185s)
  expect tab.texts(role(:timer)) == ["3:05.0"]
  expect tab.texts(css(".hint")) == ["Rein in (10 m left)"] and tab.count(css(".gauge")) == 3

  wait(1s)
  expect tab.texts(css(".hint")) == ["Ride for the post office!"]
  expect messages(tab) == ["Too late. Vesper has turned for home."]
  expect tab.texts(css(".last-leg")) == ["70 m to Fort Patience"] and tab.count(css(".gauge")) == 0
  expect tab.texts(css(".horse b")) == ["Quill"]
}

test "urging shows in the mount's speed and wind, and reining brings it down to a lope" {
  tab = start_ride()
  first = Route(1860).first_horse
  (name, stride) = (first.name, (F64(first.stride) / 1000.0).to_fixed(1))
  tab.key_down("right")
  wait(2s)
  expect tab.texts(css(".horse.mount p")) == ["{name} 54 km/h {stride} m stride"]
  expect number_in(tab, ".mount .level", "aria-valuenow") == 96.0
  tab.key_up("right")
  tab.key_down("left")
  wait(3s)
  expect tab.texts(css(".horse.mount p")) == ["{name} 25 km/h {stride} m stride"]
}

test "leaning on the fresh horse shows in its nerves" {
  set_time_limit(2m)
  tab = start_ride()
  follow_hints(tab)

  // The way round a stump has already brushed its tail, for nine ticks.
  expect tab.attribute(css(".fresh .level"), "aria-valuenow") == "5"
  tab.key_down("up")
  wait(1500ms)

  // A steady horse's nerves fray by 30% a second, once the two are touching.
  nerves = (tab.attribute(css(".fresh .level"), "aria-valuenow") else "").to_int()
  expect nerves is some(percent) and 15 <= percent - 5 <= 45
}

fn expect_strides_to_be_whole(tab: BrowserTab) {
  tab.press("escape")
  for (width, height) in screens {
    tab.resize(width, height)
    for horse in [".horse.mount", ".horse.fresh"] {
      expect is_inside(tab, "{horse} small", horse)
      expect tab.bounding_box(css("{horse} p")).height < 30.0
    }

    expect not tab.overflows_horizontally(css(".horse, .horse p"))
  }
}

test "both horses' strides can be read whole, on any screen" {
  set_time_limit(2m)
  tab = start_ride("/?route=7")
  tab.key_down("right")
  wait(9200ms)
  expect tab.texts(css(".horse small")) == ["6.2 m stride", "6.6 m stride"]
  expect_strides_to_be_whole(tab)
}

test "the stride can be read whole after the longest name and shyness" {
  set_time_limit(2m)
  seed = List
    .filled_by(100, at => at + 1)
    .first_where(it => Route(it).stations[1].horse.name == "Juniper")
  tab = open_game("/?route={seed else panic("no route has Juniper there")}")
  tab.click("Practice")
  tab.click(css(".stations li:nth-child(2) button"))
  expect tab.has_text(css(".horse.fresh p"), "Juniper watchful")
  expect_strides_to_be_whole(tab)
}
