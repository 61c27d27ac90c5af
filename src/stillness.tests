import ./car { minute }

test "a busy hour runs out of patience sooner, and a dead one never does" {
  (usual_uses, minutes) = each((30, 24), (13, 55), (12, 60), (0, 60))
  var stillness = Stillness { since: 0 }
  expect stillness.watch(0, hour_length, usual_uses, false) / minute == minutes
}

test "missed uses add up over the hours, and suspicion lasts through a quiet one" {
  var stillness = Stillness { since: 0 }
  expect stillness.watch(0, 60 * minute, 8, false) == 60 * minute
  expect stillness.watch(60 * minute, 120 * minute, 8, false) == 90 * minute
  expect stillness.watch(120 * minute, 180 * minute, 0, false) == 120 * minute
}

test "two minutes between floors are suspect at any hour" {
  var stillness = Stillness { since: 0 }
  expect stillness.watch(0, minute, 0, true) == minute
  expect stillness.watch(minute, 9 * minute, 0, true) == 2 * minute
}

test "it doesn't matter how the time is cut up" (cut: u16, usual_uses: u8, is_stranded: Bool) {
  var whole = Stillness { since: 0 }, parts = Stillness { since: 0 }
  middle = Int(cut) * 50
  first = parts.watch(0, middle, usual_uses, is_stranded)
  second = parts.watch(middle, hour_length, usual_uses, is_stranded)
  expect whole.watch(0, hour_length, usual_uses, is_stranded) == first + second - middle
}
