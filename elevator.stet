// Turns air pressure and motion readings from inside an elevator into a diary of its service.

import ./src/entries { Entry }
import ./src/ledger { Ledger }
import ./src/motion { Detector }
import ./src/readings { Reading, Refusal, Time, check_reading, is_possible_time }

// Why a diary couldn't be begun.
pub type BadSetup = bad_start

// One elevator's diary, with all that it has learned so far.
pub type Diary { detector: Detector, ledger: Ledger }

// Begins a diary that accounts for all time from `start` on.
export fn Diary.new(start: Time) -> Diary fails BadSetup {
  if not is_possible_time(start) { fail :bad_start }
  Diary { detector: Detector(start), ledger: Ledger(start) }
}

// Adds the next reading, and returns the entries that have become final, oldest first. There are
// usually none. Take at least five readings a second. A refused reading changes nothing.
export fn Diary.push(edit self, reading: Reading) -> List<Entry> fails Refusal {
  sample = check_reading(reading, @detector.last_reading)
  span = @detector.add(sample) else return []
  @ledger.record(span, none)
}
