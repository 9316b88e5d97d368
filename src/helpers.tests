import ./odds { Odds }

pub fn odds_of(chance: F64) -> Odds { Odds.read("{chance}") else panic("{chance} isn't a chance") }
