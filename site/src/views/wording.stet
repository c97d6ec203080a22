// How the page writes its numbers.

// It's rounded down, so that 100% means all of it.
pub fn percent(part: Int, whole: Int) -> Text {
  if whole == 0 { "–" } else { "{part * 100 / whole}%" }
}

expect percent(999, 1000) == "99%" and percent(4, 4) == "100%" and percent(0, 0) == "–"
