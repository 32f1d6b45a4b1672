import test_tabs { css, open_tab, role, wait }
import ./playing { messages, open_game, start_ride }

with test_tabs

test "the page paints a blue sky over green grass" {
  tab = open_tab("/")
  wait(100ms)
  (sky, grass) = (tab.color_at(css("canvas"), 5.0, 5.0), tab.color_at(css("canvas"), 5.0, 450.0))
  expect sky.b > sky.r + 50 and grass.g > grass.b + 50
}

test "the first change goes as README.md shows it" {
  set_time_limit(2m)
  tab = open_game()
  tab.type("Route", "7")
  tab.click("Take the mail")
  expect tab.has_text(css(".horse.mount p"), "Quill 36 km/h")
  tab.key_down("right")
  wait(1s)
  tab.key_up("right")
  expect tab.has_text(css(".horse.mount p"), "Quill 45 km/h")

  wait(8100ms)
  expect tab.has_text(css(".hint"), "Lone Elm") and tab.texts(css(".reading")).has("–")
  wait(100ms)
  expect tab.texts(role(:timer)) == ["0:09.2"] and not tab.texts(css(".reading")).has("–")
  wait(8800ms)
  expect tab.texts(role(:timer)) == ["0:18.0"] and tab.texts(css(".hint")) == ["Step across!"]
  wait(400ms)
  tab.press("space")
  expect messages(tab) == ["Narrow change! Ginger has the mail."]
}

test "random clicks and keys break nothing" {
  set_time_limit(3m)
  start_ride().run_random_steps(40)
}
