// Says which day an instant is on, in a store's time zone. The zones' rules are built into the
// program, so nobody's TZ or zoneinfo files matter.
import time { Date }
import tzdata
import zone { Zone }

pub const default_zone: Text = "America/Sao_Paulo"

pub type ZoneName = Text
  where tzdata.load(it) is not none, "isn't an IANA name such as America/Manaus"

// A store's zone, and the day that it was there when the clock was read.
pub data Calendar { zone: read Zone, today: Date }

pub fn Calendar.new(in_zone: Zone, now: Moment) -> Calendar {
  Calendar { zone: in_zone, today: in_zone.to_local(now).date }
}

// Returns the day of an RFC 3339 time, or none if the word isn't one.
pub fn Calendar.day_of(self, word: [u8]) -> Date? {
  instant = try time.parse(word)

  // The library also takes offsets like -03 and -0300.
  [.., third_last, _, _] = word else return none
  if third_last != ':' and not word.ends_with("Z") and not word.ends_with("z") { return none }

  // It reads a leap second as the one after, which may be on the next day.
  is_leap_second = word.slice(17, 19) == "60".bytes
  @zone.to_local(if is_leap_second { instant - 1s } else { instant }).date
}

// Says whether a line may name this day.
pub fn Calendar.allows(self, day: Date) -> Bool {
  claim result == (day.year >= 2000 and day.day_number() <= @today.day_number() + 1)

  day.year >= 2000 and time.days_between(@today, day) <= 1
}
