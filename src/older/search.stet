// How a search is saved, and how earlier versions saved one.

part of navigator

pub Search is Bytes {
  version = 3

  fn upgrade(take old: SearchV2) -> Search {
    suspicion: Suspicion? = match (old.has_early_jam, old.has_doubtful_jam) {
      (true, _) => :needs_survey
      (false, true) => :needs_moves
      (false, false) => none
    }

    Search {
      moves: old.moves,
      hint: old.hint,
      reckoned: old.reckoned,
      suspicion,
      began_with_stay: old.began_with_stay,
    }
  }
}

data SearchV2 {
  moves: List<Move> = [],
  hint: Hint? = none,
  reckoned: Millimeters? = none,
  has_early_jam: Bool = false,
  has_doubtful_jam: Bool = false,
  began_with_stay: Bool = false,
}

pub SearchV2 is Bytes {
  version = 2

  fn upgrade(take old: SearchV1) -> SearchV2 {
    SearchV2 { moves: old.rises.map(rise => Move { rise }), hint: old.hint, reckoned: old.reckoned }
  }
}

data SearchV1 { rises: List<Millimeters> = [], hint: Hint? = none, reckoned: Millimeters? = none }

pub SearchV1 is Bytes
