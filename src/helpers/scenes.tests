// Books for a test to begin with. A scene starts at 06:00 in Chile, on 1 March 2027.
import calls { Edit }
import server/scenarios { TestClient, wait }
import ../../share/weather { Level, Tenths }
import ../equipment { Details }
import ../state { EquipmentName }
import ./acts { add_equipment, log_reading, set_limit, tick, withdraw_limit, worded }
import ./cast { engineer, operator }

// Returns Ines and her dome, which closes at 15 m/s, and reopens after 20 minutes below 12.
pub fn dome_with_wind_limit() -> (TestClient, Text) {
  ines = engineer("Ines")
  dome = add_equipment(ines, "Dome")
  set_limit(ines, dome, :wind, worded(15, 12, 20))
  (ines, dome)
}

pub data Observatory {
  marta: TestClient,
  ines: TestClient,
  tomas: TestClient,
  dome: Text,
  mirror: Text,
}

// It's 06:00 in Chile, and Marta is on duty. Ines's dome is in use, and Tomas's mirror isn't.
pub fn observatory() -> Observatory {
  ((ines, dome), tomas, marta) = (dome_with_wind_limit(), engineer("Tomas"), operator("Marta"))
  mirror = add_equipment(tomas, "Mirror")
  set_limit(tomas, mirror, :wind, worded(13, 9, 10, "Dust gets in."))
  set_limit(tomas, mirror, :humidity, worded(85, 80, 45, "Dew ruins the coating."))
  tick(marta, dome)
  Observatory { marta, ines, tomas, dome, mirror }
}

// The same, at 22:00 on 1 March.
pub fn observatory_at_ten() -> Observatory {
  site = observatory()
  wait(16h)
  site
}

// It's 22:00 on 1 March. The dome and the mirror are ticked, and have been clear since 21:45.
pub fn calm_evening() -> Observatory {
  site = observatory()
  tick(site.marta, site.mirror)
  wait(16h)
  for at in ["21:00", "21:30", "22:00"] { log_reading(site.marta, 6, 60, at: at) }
  site
}

// Logs the end of Sunday's night, with one gust, and a calm hour of Monday's.
pub fn two_nights() -> Observatory {
  site = observatory()
  wait(2h)
  for (at, wind) in [
    ("06:00", 5), ("06:30", 16), ("06:45", 13), ("07:00", 11), ("07:30", 8), ("07:55", 7),
  ] {
    log_reading(site.marta, whole(wind), whole(60 - wind), at: at)
  }

  wait(14h)
  for (at, wind) in [("21:00", 4), ("21:30", 10), ("22:00", 6)] {
    log_reading(site.marta, whole(wind), at: at)
  }

  site
}

pub fn whole(number: Int) -> Level { Tenths.units(number * 10) }

// It's 23:40 on 1 March, after a squall at 22:00. The dome and the mirror were ticked all day.
pub fn squally_night(unticks_mirror_at_22_20: Bool = false) -> Observatory {
  site = observatory()
  tick(site.marta, site.mirror)
  wait(16h + 20m)
  if unticks_mirror_at_22_20 { tick(site.marta, site.mirror, false) }
  wait(80m)
  log_reading(site.marta, 6, 60, at: "21:00")
  log_reading(site.marta, 6, 60, at: "21:30")
  log_reading(site.marta, 16, 88, at: "22:00")
  log_reading(site.marta, 11, 82, at: "22:10")
  log_reading(site.marta, 8, 78, at: "22:30")
  log_reading(site.marta, 7, 70, at: "23:00")
  log_reading(site.marta, 7, 70, at: "23:30")
  site
}

// That night's table of lost time.
pub const squall_rows: List<Text> = [
  "Mirror|Humidity|2 h|1 h",
  "Dome|Wind|50 min|0 min",
  "Mirror|Wind|50 min|0 min",
  "Several limits at once|||1 h",
  "Missing readings|||0 min",
  "Total closed|||2 h",
]

pub fn loosen_mirror(site: Observatory) {
  set_limit(site.tomas, site.mirror, :humidity, worded(90, 80, 45))
  withdraw_limit(site.tomas, site.mirror, :wind)
}

pub fn rename_mirror(site: Observatory, name: EquipmentName) {
  change = Edit.of(Details { name: "Mirror", description: "" }, Details { name, description: "" })
  _ = site.tomas.send(Server.equipment.describe(site.mirror, change))
}

pub fn retire_mirror(site: Observatory) {
  tick(site.marta, site.mirror, false)
  rename_mirror(site, "Old mirror")
  site.tomas.send(Server.equipment.set_retired(site.mirror, true))
}
