// Reads a file that's been taken from drop/, and sends one that's rejected on its way.
import json
import logging
import ./forecasts { Forecast, Rejection }
import ./sites { Site, shows_bad_file }

// Fails with a Rejection if the file itself is at fault, so that another try wouldn't help.
pub fn read_forecast(site: Site, name: Str) -> Forecast {
  contents = site.read_taken(name) catch e {
    if not shows_bad_file(e) { fail e }
    fail Rejection.unreadable("{e.reason}")
  }

  json.decode<Forecast>(contents) catch e {
    // The log would escape the quotes around a field's name.
    var reason = "{e}".replace("\"", "")
    if e.path == "level_m" and level_in(contents) is some(level) {
      reason.add(", and is {level} m")
    }

    fail Rejection.unreadable(reason)
  }
}

// Returns the level even if no reservoir could have it, such as -9999.
fn level_in(contents: [u8]) -> F64? {
  doc = json.parse(contents) catch _ { return none }
  doc.at("level_m").as_float()
}

pub fn reject(site: Site, name: Str, rejection: Rejection) {
  logging.warn("rejected", [("forecast", "{name}"), ("reason", "{rejection.reason()}")])
  try_rejecting(site, site.set_aside(name))
}

// Moves a file that was set aside on to rejected/. If that can't be done yet, nothing waits for it.
pub fn try_rejecting(site: Site, kept_as: Str) {
  claim succeeds
  claim Site.reject returned _ or logging.error called

  site.reject(kept_as) catch e {
    logging.error("can't move a file to rejected/", [("file", "{kept_as}"), ("reason", "{e}")])
  }
}
