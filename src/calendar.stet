// The date at the warehouse. Everything is recorded and planned in whole days.
import settings
import time { Date }
import tzdata
import zone { Zone }

// main gives this to the handlers.
pub fn zone_from_settings() -> Zone {
  settings.parsed("TIME_ZONE", tzdata.load, "a time zone, such as Europe/Berlin")
    else Zone.new_utc()
}

pub fn today() -> Date { settings.Given<Zone>.get().to_local(Clock.now()).date }
