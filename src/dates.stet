// The station's calendar, which goes by UTC.
import error
import time { Date }

pub fn today() -> Date { time.date(Clock.now()) }

// Fails with 400 for a record of something that hasn't happened yet. Tomorrow is allowed, since it
// may already be tomorrow at the station.
pub fn check_has_happened(on: Date) {
  if time.days_between(today(), on) > 1 {
    fail error.with_field(error.bad_request("That day hasn't come yet.", code: "in_future"), "on")
  }
}
