import tasks
import server/scenarios { TestClient, anonymous }
import ../share/weather { Level, WaitMinutes }
import ./equipment { add_equipment }
import ./main { play }
import ./people { engineer, invited }

pub fn worded(
  close_at: Level,
  reopen_below: Level,
  wait_minutes: WaitMinutes,
  reason: Reason = "It shakes.",
) -> Wording {
  Wording { limit: Limit { close_at, reopen_below, wait_minutes }, reason }
}

fn current_limit(reader: TestClient, id: Str, measure: Measure) -> InForce? {
  reader.send(Server.equipment.one(id)).limits.first_where(it => it.measure == measure)
}

pub fn set_limit(owner: TestClient, id: Str, measure: Measure, wording: Wording) {
  change = Edit.of(current_limit(owner, id, measure)?.wording, some(wording))
  _ = owner.send(Server.limits.publish(id, measure, change))
}

pub fn withdraw_limit(owner: TestClient, id: Str, measure: Measure) {
  seen = current_limit(owner, id, measure) else panic("there's no such limit")
  owner.send(Server.limits.withdraw(id, Seen.of(seen), "It's no longer needed."))
}

// Returns Ines and her dome, which closes at 15 m/s, and reopens after 20 minutes below 12.
pub fn dome_with_wind_limit() -> (TestClient, Text) {
  ines = engineer("Ines")
  dome = add_equipment(ines, "Dome")
  set_limit(ines, dome, :wind, worded(15, 12, 20))
  (ines, dome)
}

test "only its own engineer can change an equipment's limits" with scenarios {
  play(() => {
    (ines, dome) = dome_with_wind_limit()
    (other, _) = invited("Other", each(:observer, :operator, :engineer, :admin))
    seen = current_limit(other, dome, :wind) else panic("it was just set")
    withdrawal = Server.limits.withdraw(dome, Seen.of(seen), "It's in my way.")
    refusal = "Only this equipment's own engineer can change it."
    expect set_limit(other, dome, :wind, worded(30, 20, 0)) fails e and e.message == refusal
    expect set_limit(other, dome, :humidity, worded(30, 20, 0)) fails e and e.message == refusal
    expect other.send(withdrawal) fails e and e.message == refusal
    expect anonymous().send(withdrawal) fails e and e.kind is :signed_out
    expect ines.send(Server.limits.history(dome)).size == 1
  })
}

test "of two revisions from the same starting point, only one is published" with scenarios {
  play(() => {
    (ines, dome) = dome_with_wind_limit()
    replies = tasks.map([worded(16, 12, 20), worded(17, 12, 20)], revised => {
      ines.post_call(
        Server.limits.publish(dome, :wind, Edit.of(some(worded(15, 12, 20)), some(revised)))
      )
    })

    expect replies.count(reply => reply.status() == 200) == 1
    expect ines.send(Server.limits.history(dome)).size == 2
  })
}

test "a limit isn't withdrawn from a screen that shows an older one, or twice" with scenarios {
  play(() => {
    (ines, dome) = dome_with_wind_limit()
    older = Seen.of(current_limit(ines, dome, :wind) else panic("it was just set"))
    set_limit(ines, dome, :wind, worded(14, 12, 20))
    newer = Seen.of(current_limit(ines, dome, :wind) else panic("it was just set"))
    expect ines.send(Server.limits.withdraw(dome, older, "Braced.")) fails e
      and e.code == "changed_elsewhere"
    ines.send(Server.limits.withdraw(dome, newer, "Braced."))
    expect current_limit(ines, dome, :wind) is none
    expect ines.send(Server.limits.withdraw(dome, newer, "Braced.")) fails e
      and e.message == "That limit has already been withdrawn."
  })
}

test "publishing a limit as it stands adds no revision" with scenarios {
  play(() => {
    (ines, dome) = dome_with_wind_limit()
    set_limit(ines, dome, :wind, worded(15, 12, 20))
    expect ines.send(Server.limits.history(dome)).size == 1
  })
}
