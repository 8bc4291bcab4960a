// Says which day an instant is on, in a store's time zone. The zones' rules are built into the
// program, so nobody's TZ or zoneinfo files matter.
import time { Date }
import tzdata
import zone { Zone }

pub const default_zone: Text = "America/Sao_Paulo"

pub type ZoneName = Text
  where tzdata.load(it) is not none, "isn't an IANA name such as America/Manaus"

pub fn day_of(instant: Moment, in_zone: Zone) -> Date { in_zone.to_local(instant).date }
