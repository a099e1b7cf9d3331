// The fleet's settings.
import settings
import tzdata
import zone

pub data Policy {
  handover_margin: Duration,  // An event this close to a handover goes to a clerk.
  // A plate's line and a tag's this close together may be one crossing.
  duplicate_window: Duration,
  time_zone: zone.Zone,  // A week runs from Monday to Sunday here.
}

pub fn from_settings() -> Policy {
  Policy {
    handover_margin: settings.duration("HANDOVER_MARGIN") else 15m,
    duplicate_window: settings.duration("DUPLICATE_WINDOW") else 5m,
    time_zone: settings.parsed("FLEET_TIME_ZONE", tzdata.load, "a zone such as America/New_York")
      else zone.Zone.new_utc(),
  }
}

pub fn current() -> Frozen<Policy> { settings.Given<Policy>.get() }
