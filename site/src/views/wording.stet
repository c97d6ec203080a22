// How the page writes its numbers.

// It's rounded down, so that 100% means all of it.
pub fn percent(part: Int, whole: Int) -> Text {
  if whole == 0 { "–" } else { "{part * 100 / whole}%" }
}

expect percent(999, 1000) == "99%" and percent(4, 4) == "100%" and percent(0, 0) == "–"

// A complaint rate is kept in ten-thousandths.
pub fn rate(per_10_000: Int?) -> Text {
  known = per_10_000 else return "–"
  "{known / 100}.{(known % 100).zero_pad(2)}%"
}

expect rate(7) == "0.07%" and rate(420) == "4.20%" and rate(none) == "–"
