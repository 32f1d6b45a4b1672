const bad_rows: List<Text> = [
  `{"route":0,"ticks":7505,"changes":5}`,
  `{"route":10000,"ticks":7505,"changes":5}`,
  `{"route":1,"ticks":-1,"changes":5}`,
  `{"route":1,"ticks":1e999,"changes":5}`,
  `{"route":1,"ticks":"quick","changes":5}`,
  `{"route":1,"route":2,"ticks":1,"changes":5}`,
  `{"route":2,"ticks":1,"changes":300}`,
  `{"route":3}`,
  `"\ud800"`,
  "null",
  "7",
  "[".repeat(200) + "]".repeat(200),
]

// There are few routes, so that two rows often name the same one.
type FewRoutes = Int where 1 <= it <= 3
type SavedRow = good(FewRoutes, u32, u8) | bad(u8)

test "each route's quickest readable row is kept, whatever is around it" (rows: List<SavedRow>) {
  var written = List<Text>(), readable = List<Delivery>()
  for row in rows {
    match row {
      :good(route, ticks, changes) => {
        readable.push(Delivery { route, ticks, changes })
        written.push("\{\"route\":{route},\"ticks\":{ticks},\"changes\":{changes}}")
      }
      :bad(index) => written.push(bad_rows[Int(index) % bad_rows.size])
    }
  }

  quickest = [1, 2, 3].filter_map(route => {
    readable.filter(row => row.route == route).min_by(row => row.ticks)
  })

  records = read_saved("\{\"best\":[{written.join(",")}]}") else panic("the logbook was lost")
  expect records.best.sorted_by(row => row.route) == quickest
  expect read_saved(json.encode(records)) == records
}

test "text that isn't a logbook can't be read" {
  expect read_saved(each("", "west", "[]", `{"best":7}`, `{"best":[{"route":7,`)) is none
}
