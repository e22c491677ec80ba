// What people do and ask, by calling the server.
//
// `Server.FILE.NAME(…)` makes the call that the page would. A client's `send` sends it and returns
// the result, or fails as it would on the page. `post_call` returns the whole reply.
import calls { Edit, ExportCall, Seen }
import time { TimeOfDay }
import server/scenarios { TestClient }
import ../../share/logged { Logged }
import ../../share/site_time
import ../../share/weather { Conditions, Level, Levels, Limit, Measure, WaitMinutes }
import ../../share/words
import ../board
import ../equipment { Details }
import ../limits { InForce, Wording }
import ../nights
import ../readings { Remark }
import ../state { EquipmentName, Reason }
import ../ticks

// ## Engineers

pub fn add_equipment(owner: TestClient, name: EquipmentName) -> Text {
  owner.send(Server.equipment.add(Details { name, description: "" }))
}

pub fn worded(
  close_at: Level,
  reopen_below: Level,
  wait_minutes: WaitMinutes,
  reason: Reason = "It shakes.",
) -> Wording {
  Wording { limit: Limit { close_at, reopen_below, wait_minutes }, reason }
}

pub fn current_limit(reader: TestClient, id: Str, measure: Measure) -> InForce? {
  reader.send(Server.equipment.one(id)).limits.first_where(it => it.measure == measure)
}

pub fn set_limit(owner: TestClient, id: Str, measure: Measure, wording: Wording) {
  change = Edit.of(current_limit(owner, id, measure)?.wording, some(wording))
  _ = owner.send(Server.limits.publish(id, measure, change))
}

pub fn withdraw_limit(owner: TestClient, id: Str, measure: Measure) {
  seen = current_limit(owner, id, measure) else panic("there's no such limit")
  owner.send(Server.limits.withdraw(id, Seen.of(seen), "It's no longer needed."))
}

// ## Operators

pub fn tick(on_duty: TestClient, id: Str, is_in_use: Bool = true) {
  on_duty.send(Server.ticks.set(id, is_in_use))
}

pub fn log_reading(
  on_duty: TestClient,
  wind: Level?,
  humidity: Level? = 40,
  at: Str = "",
  note: Remark = "",
) {
  on_duty.send(Server.readings.log(Conditions { wind, humidity }, note, TimeOfDay.parse(at), none))
}

pub fn log_wind(on_duty: TestClient, wind: Level?, at: Str = "") {
  conditions = Conditions { wind, humidity: none, is_wind_only: true }
  on_duty.send(Server.readings.log(conditions, "", TimeOfDay.parse(at), none))
}

pub fn correction(reading: Logged, wind: Level?, humidity: Level?) -> ExportCall<()> {
  Server.readings.correct(Seen.of(reading), Levels { wind, humidity }, "A slip.")
}

// Corrects the last of tonight's readings that has that time.
pub fn correct_reading(on_duty: TestClient, wind: Level?, humidity: Level?, at: Str) {
  found = tonights_log(on_duty).last_where(it => site_time.clock(it.at) == at)
  on_duty.send(correction(found else panic("it was logged"), wind, humidity))
}

pub fn strike_out(on_duty: TestClient, at: Str) { correct_reading(on_duty, none, none, at) }

// ## Anyone

pub fn said_to(reader: TestClient) -> Text {
  match reader.send(Server.board.current()).verdict {
    :open => "open"
    :waiting(until) => "wait until {site_time.clock(until)}"
    :too_high => "too high"
    :missing => "missing"
    :no_limits => "no limits"
  }
}

pub fn tonights_log(reader: TestClient) -> List<Logged> { reader.send(Server.nights.tonight()).log }

pub fn winds(reader: TestClient) -> List<Text> {
  tonights_log(reader).map(
    it => "{site_time.clock(it.at)} {words.amount_or_blank(:wind, it.current.conditions.wind)}"
  )
}

pub fn time_at_server(reader: TestClient) -> Text {
  site_time.clock(reader.send(Server.board.current()).now)
}
