import calls { Seen }
import time { TimeOfDay }
import server/access_test { Customer }
import server/scenarios { anonymous }
import server/two_worlds
import ./handover
import ./helpers/acts { add_equipment, log_reading, set_limit, withdraw_limit, worded }
import ./helpers/cast { invited, signed_in }
import ./main { play }
import ./nights
import ./people
import ./readings

// The book is shared, so this tests that each role is refused whatever isn't listed for it below.
// It finds each export by itself.
test "each role is kept to its own routes" with scenarios {
  set_time_limit(5m)
  access_test.run(play, set_up_users, [:shared("/*")])
}

// This plays a scene twice, changing only the secret, and fails if any route then sends an outsider
// something different.
test "only an admin can tell what a member's email address is" with scenarios {
  set_time_limit(5m)
  two_worlds.run(play, worlds => {
    (admin, (bo, _)) = (signed_in("admin"), invited("bo", :engineer))
    _ = worlds.secretly_either(
      owner: admin,
      outsiders: [bo, anonymous()],
      () => admin.post_call(Server.people.invite("Ann", "ann@example.com", :observer)),
      () => admin.post_call(Server.people.invite("Ann", "amy@example.com", :observer)),
    )
    _ = bo.send(Server.readings.timed(TimeOfDay { hour: 5, minute: 50, second: 0, ms: 0 }))
  })
}

// A route that's added later has to be refused too, unless it's listed.
const all_but_reading = """
  /_calls/* except /_calls/session /_calls/sign_out /_calls/account/* /_calls/reset/*
  /_calls/equipment/list /_calls/equipment/one /_calls/limits/history /_calls/board/current
  /_calls/nights/list /_calls/nights/one /_calls/nights/tonight /_calls/trial/run
  /_calls/trial/right_now /_calls/ticks/during /_calls/readings/timed
  /_calls/report/over /_calls/report/tonight
  """

// This is called twice, on one server.
fn set_up_users(name: Str) -> Customer {
  admin = signed_in("admin")
  (observer, _) = invited("observer-{name}", :observer)
  (operator, _) = invited("operator-{name}", :operator)
  (engineer, _) = invited("engineer-{name}", :engineer)
  (leaver, leaver_id) = invited("left-{name}", :engineer)
  laser = add_equipment(engineer, "Laser of {name}")
  engineer.send(Server.handover.hand_over(laser, Seen.of("engineer-{name}"), leaver_id))
  admin.send(Server.people.set_disabled(leaver_id, true))
  dome = add_equipment(engineer, "Dome of {name}")
  set_limit(engineer, dome, :wind, worded(15, 12, 20))
  set_limit(engineer, dome, :humidity, worded(85, 80, 30))
  withdraw_limit(engineer, dome, :humidity)
  is_first = operator.send(Server.nights.tonight()).log.is_empty()
  log_reading(operator, 5, at: if is_first { "05:50" } else { "05:51" })
  Customer {
    people: [copy engineer, copy operator, copy observer],
    staff: [admin],
    staff_only: ["/_calls/people/*"],
    refused: [
      (leaver, "/_calls/account/me /_calls/equipment/*"),
      (observer, all_but_reading),
      (operator, "{all_but_reading} /_calls/readings/* /_calls/ticks/*"),
      (engineer, "{all_but_reading} /_calls/equipment/* /_calls/limits/* /_calls/handover/*"),
    ],
  }
}
