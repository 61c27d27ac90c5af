// How a diary is saved, and how earlier versions saved one.

part of elevator

Diary is Bytes {
  is_saved = true
  version = 3

  fn upgrade(take old: DiaryV2) -> Diary {
    ledger = old.ledger.upgraded(old.archive.last_departure)
    Diary { detector: old.detector, backlog: old.backlog, ledger, archive: old.archive.upgraded() }
  }
}

// A diary whose ledger needed the archive to tell whether a report was final.
type DiaryV2 { detector: Detector, backlog: Backlog, ledger: LedgerV1, archive: ArchiveV1 }

DiaryV2 is Bytes {
  is_saved = true
  version = 2

  fn upgrade(take old: DiaryV1) -> DiaryV2 {
    (reached, last_use) = (old.detector.heard_until(), old.ledger.habits.last_use)
    archive = ArchiveV1.after_day_of(reached, old.ledger.today, last_use)
    DiaryV2 { detector: old.detector, backlog: old.backlog, ledger: old.ledger, archive }
  }
}

// A diary that was saved before there were reports.
type DiaryV1 { detector: Detector, backlog: Backlog, ledger: LedgerV1 }

DiaryV1 is Bytes
