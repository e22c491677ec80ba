// A book with too much in it for a scene, so its rows are written by hand.
import time
import ../../share/weather { Conditions, Limit, Measure }
import ../state { Equipment, Reading, Revision, Signature, State, Tick }

// 366 twelve-hour nights from 1 March 2026, each with a reading every ten minutes and one gust.
// Twenty pieces are ticked afresh each night, and piece n's two limits have waits of n minutes.
pub fn busy_year() -> State {
  var db = State {}
  first_dusk = time.parse("2026-03-01T23:00:00Z") else panic("that's a time")
  for n in 1..=20 {
    db.equipment.insert("{n}", Equipment { name: "Piece {n}", description: "", engineer_id: "" })
    for (measure, limit) in [
      (Measure.wind, Limit { close_at: 15, reopen_below: 12, wait_minutes: n }),
      (Measure.humidity, Limit { close_at: 85, reopen_below: 80, wait_minutes: n }),
    ] {
      revision = Revision { measure, limit, reason: "Frail.", signed: signed_at(first_dusk - 2h) }
      db.revisions.insert(("{n}", "{revision.signed.at} {measure.name}"), revision)
    }
  }

  for night in 0..366 {
    dusk = first_dusk + 24h * night
    for n in 1..=20 {
      for (at, is_in_use) in [(dusk - 1h, true), (dusk + 13h, false)] {
        db.ticks.insert(("{n}", "{at}"), Tick { is_in_use, signed: signed_at(at) })
      }
    }

    for step in 0..=72 {
      at = dusk + 10m * step
      conditions = Conditions { wind: if step == 17 { 16 } else { 5 }, humidity: 40 }
      db.readings.insert((at, "{at}"), Reading { conditions, note: "", signed: signed_at(at) })
    }
  }

  db
}

fn signed_at(at: Moment) -> Signature { Signature { user_id: "", at } }
