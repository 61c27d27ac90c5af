// The building's local hours and dates.

part older/calendar

import bytes { Bytes }
import time { Date }
import zone
import ./readings { Time }

pub const hour_length = 3_600_000

// One hour on the local clock. `number` is from 0 to 23.
pub data Hour { date: Date, number: Int, until: Time }

pub fn Hour.is_weekend(self) -> Bool { @date.weekday() >= 6 }

// `rule` is a POSIX TZ string. It's parsed once an hour, which keeps a diary plain data.
pub type Calendar { pub readonly rule: Text }

pub Calendar is Bytes { removed = ["earliest"] }

pub fn Calendar.of(rule: Str) -> Calendar? {
  _ = try zone.parse_posix(rule)
  Calendar { rule }
}

pub fn Calendar.hour_at(self, at: Time) -> Hour {
  local = @local_zone().to_local(Moment.from_ms(at))
  elapsed = local.time.ms_since_midnight() % hour_length
  Hour { date: local.date, number: local.time.hour, until: at + hour_length - elapsed }
}

// Returns how far the local clock is ahead of UTC, in milliseconds.
pub fn Calendar.offset_at(self, at: Time) -> Int {
  @local_zone().offset_at(Moment.from_ms(at)).seconds * 1000
}

fn Calendar.local_zone(self) -> zone.Zone {
  zone.parse_posix(@rule) else panic("the rule was checked")
}
