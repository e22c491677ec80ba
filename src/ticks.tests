import server/scenarios { TestClient }
import ./limits { dome_with_wind_limit }
import ./main { play }
import ./people { invited, operator }

pub fn tick(on_duty: TestClient, id: Str, is_in_use: Bool = true) {
  on_duty.send(Server.ticks.set(id, is_in_use))
}

test "only an operator can tick equipment, and only if it exists" with scenarios {
  play(() => {
    (ines, dome) = dome_with_wind_limit()
    expect tick(ines, dome) fails e and e.kind is :forbidden
    expect tick(invited("Vera").0, dome) fails e and e.kind is :forbidden
    expect tick(operator("Marta"), "nothing") fails e
      and e.message == "The book has no such equipment."
  })
}
