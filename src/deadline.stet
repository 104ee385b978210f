// Answers the producer's question: will the build be ready by the playtest?
import time
import zone { Zone }

pub table Chance | words: Str {
  in_time        | "in time"
  at_risk        | "at risk"
  too_late       | "too late"
  unknown        | "unknown"
}

// Reads a time of day, or a date and a time. A time of day is always today's, even if it has
// passed, since taking it for tomorrow's would call a late build in time.
pub fn parse(text: Str, local: Zone, now: Moment) -> Moment? {
  found = if time.TimeOfDay.parse(text) is some(time_of_day) {
    local.to_moment(zone.LocalTime { date: local.to_local(now).date, time: time_of_day })
  } else {
    (try zone.parse_iso8601(text)).moment_in(local)
  }

  match found {
    :unique(moment) => moment
    :ambiguous(a, b) | :skipped(a, b) => min(a, b)  // The clocks change then.
  }
}

// `finish` is the early and the late time, if they're known. `may_take_longer` says that the late
// time may have left out some work.
pub fn chance(
  deadline: Moment,
  finish: (Moment, Moment)?,
  now: Moment,
  may_take_longer: Bool = false,
) -> Chance {
  spec seems_in_time = finish is some((_, late)) and late <= deadline
  claim (result is :in_time) == (seems_in_time and not may_take_longer)
  claim (result is :at_risk) == (finish is some((early, late)) and early <= deadline < late)
  claim (result is :unknown)
    == ((finish is none and now <= deadline) or (seems_in_time and may_take_longer))

  // Nobody is told to give up on a build that may still make it,
  claim if result is :too_late {
    if finish is some((early, late)) {
      deadline < early and deadline < late
    } else {
      deadline < now
    }
  }

  // or left hoping for an unfinished one when the time has passed.
  claim if now > deadline and not (finish is some((early, late)) and min(early, late) < now) {
    result is :too_late
  }

  (early, late) = finish else return if now > deadline { :too_late } else { :unknown }
  if late <= deadline {
    return if may_take_longer { :unknown } else { :in_time }
  }

  if early <= deadline { :at_risk } else { :too_late }
}
