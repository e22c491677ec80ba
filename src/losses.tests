import ../share/weather { Limit }
import ./state { Equipment }

test "limits that tie go by name whatever its case, and wind comes before humidity" {
  var db = State {}, stints = List<Stint>()
  (limit, at) = (Limit { close_at: 15, reopen_below: 12, wait_minutes: 20 }, Moment.epoch())
  for number, name in ["Mirror", "laser", "Dome"] {
    db.equipment.insert("{number}", Equipment { name, description: "", engineer_id: "" })
    for measure in [Measure.humidity, Measure.wind] {
      stints.push(Stint { equipment_id: "{number}", measure, limit, start: at, end: at + 1m })
    }
  }

  var counted = Tally(stints.size)
  counted.count_minute(:too_high, [0, 1, 2, 3, 4, 5])
  expect by_limit(db, stints, counted).holds.map(it => "{it.equipment} {it.measure.name}") == [
    "Dome wind", "Dome humidity", "laser wind", "laser humidity", "Mirror wind", "Mirror humidity",
  ]
}
