// An archive as it was saved when it knew the latest trip's departure, for the ledger's sake.

part of archive

pub type ArchiveV1 {
  start: Start,
  days: List<KeptDay> = [],
  today: Today,
  pub readonly last_departure: Time? = none,
  outages: List<Outage> = [],
  open: Outage? = none,
  unknown_since_piece: Int = 0,
}

pub ArchiveV1 is Bytes

// Begins an archive in a diary that was saved without one, for the days after the one that has
// `reached`. `today` is the ledger's.
pub fn ArchiveV1.after_day_of(reached: Time, today: Day, last_departure: Time?) -> ArchiveV1 {
  ArchiveV1 {
    start: :after_day_of(reached),
    today: Today { from: today.from, unknown: today.unknown },
    last_departure,
  }
}

pub fn ArchiveV1.upgraded(take self) -> Archive {
  Archive {
    start: @start,
    days: @days,
    today: @today,
    outages: @outages,
    open: @open,
    unknown_since_piece: @unknown_since_piece,
  }
}
