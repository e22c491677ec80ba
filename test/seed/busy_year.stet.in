// Fills DATA with a stormy year for test/busy_year.py. The server's rules refuse a row that's
// signed in the past, so this saves the same tables without them.
import random
import time
import server/rules
import server/saved_state
import server/store
import ./share/weather { Conditions, Limit, Measure, Tenths }
import ./src/state {
  Equipment, EquipmentIndexes, Handover, Reading, ReadingIndexes, Revision, Signature, Tick,
  UserName,
}

type State {
  names: store.Table<Text, UserName> = store.Table(),
  equipment: store.Table<Text, Equipment, store.InMemory, EquipmentIndexes> = store.Table(),
  revisions: store.Table<(Text, Text), Revision> = store.Table(),
  handovers: store.Table<(Text, Text), Handover> = store.Table(),
  ticks: store.Table<(Text, Text), Tick> = store.Table(),
  readings: store.Table<(Moment, Text), Reading, store.InMemory, ReadingIndexes> = store.Table(),
  corrections: store.Table<(Text, Text), Reading> = store.Table(),
}

State is store.Tables

State is saved_state.Stored {
  keeps_members = true
  keeps_jobs = true

  fn rules(_before: State, _after: State, edit _tx: saved_state.Tx) {}
}

fn signed_at(at: Moment) -> Signature { Signature { user_id: "", at } }

// Twenty pieces are ticked afresh each night, and both limits of each are revised every month.
fn fill(edit db: State) {
  var rng = random.new(1)
  first_dusk = time.parse("2025-01-01T23:00:00Z") else panic("that's a time")
  for n in 1..=20 {
    db.equipment.insert("{n}", Equipment { name: "Piece {n}", description: "", engineer_id: "" })
  }

  for night in 0..366 {
    dusk = first_dusk + 24h * night
    for n in 1..=20 {
      if night % 30 == 0 { revise(edit db, edit rng, "{n}", dusk - 2h) }
      for (at, is_in_use) in [(dusk - 1h, true), (dusk + 13h, false)] {
        db.ticks.insert(("{n}", "{at}"), Tick { is_in_use, signed: signed_at(at) })
      }
    }

    for step in 0..=72 {
      at = dusk + 10m * step
      conditions = Conditions {
        wind: Tenths.units(rng.below(200)),
        humidity: Tenths.units(rng.below(800)),
      }

      db.readings.insert((at, "{at}"), Reading { conditions, note: "", signed: signed_at(at) })
    }
  }
}

fn revise(edit db: State, edit rng: random.Rng, id: Str, at: Moment) {
  for (measure, lowest) in [(Measure.wind, 120), (Measure.humidity, 750)] {
    level = Tenths.units(lowest + rng.below(50))
    limit = Limit { close_at: level + 3, reopen_below: level, wait_minutes: rng.below(45) }
    revision = Revision { measure, limit, reason: "Frail.", signed: signed_at(at) }
    db.revisions.insert((id, "{at} {measure.name}"), revision)
  }
}

fn main() {
  database = saved_state.Database<State>.new()
  with saved_state.Store = database.open(state.store_options) {
    database.change(rules.no_caller(), (db, _) => fill(edit db))
    database.close()
  }
}
