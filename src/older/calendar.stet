// A calendar as it was saved when it kept dates from coming twice, which the ledger now does.

part of calendar

// `earliest` is the diary's date when it was changed to this zone, which may have been behind it.
pub type CalendarV1 { rule: Text, earliest: Date? = none }

pub CalendarV1 is Bytes

pub fn CalendarV1.upgraded(take self) -> Calendar { Calendar { rule: @rule } }

// Returns the date that a time counted on. An upgrade mustn't panic, so this is none if the rule or
// the time is one that no diary accepts.
pub fn CalendarV1.date_at(self, at: Time) -> Date? {
  date = (try zone.parse_posix(@rule)).to_local(try Moment.checked_from_ms(at)).date
  if @earliest is some(earliest) and date.is_before(earliest) { earliest } else { date }
}
