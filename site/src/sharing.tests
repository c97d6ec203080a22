import ./rules/clock
import ./rules/plan { Order }
import ./rules/week { Decision }
import ./saved { Saved }

// With so few choices, orders often clash, and stamps often tie.
type Choice = Int where 0 <= it <= 2
type Step = give(Choice, Choice) | skip | hear(Choice)

test "tabs that have all heard from each other agree, and hearing again changes nothing" (
  steps: List<(Choice, Step)>,
) {
  var tabs = List.filled(3, Journal { revision: journal.untouched.next() })
  for (i, step) in steps {
    match step {
      :give(kind, delay) => {
        order = [Order.pause(:tickets), :resume(:tickets), :resend(:tickets)][kind]
        stamp = tabs[i].next_stamp(Moment.from_ms(0)) + delay
        tabs[i].orders.push(Given { decision: Decision { at: tabs[i].now, order }, stamp })
        tabs[i].revision = tabs[i].revision.next()
      }
      :skip => tabs[i].now = min(tabs[i].now + 1, clock.shift_end)
      :hear(other) => tabs[i] = join(tabs[i], tabs[other])
    }

    expect saved.from_text(json.encode(Saved(tabs[i]))).map(found => found.to_journal()) == tabs[i]
  }

  for _ in 0..3 {
    for i in 0..3 { tabs[i] = join(tabs[i], tabs[(i + 2) % 3]) }
  }

  expect tabs.all(tab => tab == tabs[0] and join(tab, tab) == tab)
}

fn tab_that_gave(order: Order, stamp: Int) -> Journal {
  given = Given { decision: Decision { at: clock.shift_start, order }, stamp }
  Journal { orders: [given], revision: journal.untouched.next() }
}

test "an order that was overruled doesn't come back once its rival is overruled too" {
  first = tab_that_gave(:move(:okapi, :bulk, :elm), 1)
  second = tab_that_gave(:move(:okapi, :bulk, :fir), 2)
  third = tab_that_gave(:move(:okapi, :bulk, :elm), 3)
  told = join(first, second)
  expect told.lost_without_consent(first.orders) == first.orders
  expect join(join(told, third), first).orders == third.orders
}
