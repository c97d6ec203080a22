import ./mail { Message }

// Returns the route as it is after each of `ticks`, with 150 tickets handed in at the start.
fn watch(provider: Provider, plan: Plan, ticks: Int) -> List<Route> {
  var lane = Lane(provider, 1)
  var tickets = List.filled_by(150, i => Message(:tickets, i + 1, 1))
  List.filled_by(ticks, _ => {
    lane.advance(plan, replace(edit tickets, []))
    survey(lane, plan, plan.address_for(:tickets))
  })
}

test "a route speeds up, backs off for the hour after a refusal, and goes idle" {
  seen = watch(:tinpost, Plan(), 12)
  expect (seen[1].state, seen[1].pace_per_hour, seen[1].waiting) == (:speeding_up, 19 * 4, 123)
  expect seen[4].last_hour == Tally { accepted: 15 + 19 + 23 + 26, refused: 2 }
  expect seen[4..8].all(route => route.state == :backing_off)
  expect seen[10].state == :steady and seen[11].state == :idle
}

test "a route that has spent its allowance says so" {
  var plan = Plan()
  _ = plan.apply(:move(:marlow, :receipts, :elm))
  route = watch(:tinpost, plan, 20)[19]
  expect route.state == :spent and route.waiting >= 90
}

test "paused mail isn't waiting for a route" {
  var plan = Plan()
  _ = plan.apply(:pause(:tickets))
  expect watch(:tinpost, plan, 1)[0].waiting == 0
}
