// How a hint is saved, and how earlier versions saved one.

part of locate

pub Hint is Bytes {
  version = 2

  fn upgrade(take old: HintV1) -> Hint {
    move = Move { rise: old.rise, stay: old.stay, weather: old.weather, is_brief: old.is_brief }
    Hint { from: old.from, move, trail: old.trail, doubt: old.doubt }
  }
}

data HintV1 {
  from: Millimeters,
  rise: Millimeters,
  stay: Stay? = none,
  trail: Trail = Trail {},
  weather: Millimeters = 0,
  is_brief: Bool = false,
  doubt: Scale = 0,
}

pub HintV1 is Bytes
