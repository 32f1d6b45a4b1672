import test_tabs { css, wait }
import ./playing { start_ride }

with test_tabs

test "the map shows how far the mail has come" {
  tab = start_ride()
  wait(5s)

  // That's 50 m of the 2,030.
  expect (tab.attribute(css(".route-map .mail"), "style") else "").contains("2.4%")
  expect tab.name_of(css(".route-map")) == "0 of 5 stations behind you"
}
