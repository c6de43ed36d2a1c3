// The control room's clock, which decides the date wherever the server or a reader may be.
import time { Date }
import tzdata
import zone { LocalTime }

const zone_name = "Europe/Zurich"

fn wall_clock(now: Moment) -> LocalTime {
  (tzdata.load(zone_name) else panic("tzdata has that zone")).to_local(now)
}

pub fn today(now: Moment) -> Date { wall_clock(now).date }
