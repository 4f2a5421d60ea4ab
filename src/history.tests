type Soon = Int where 0 <= it <= 5
type Few = Int where 1 <= it <= 4

fn event_on(offset: Soon, turn: Int, change: Change) -> Event {
  Event { day: 20_000 + offset, turn, change }
}

test "leaving out the clearings that don't matter changes nothing" (
  loads: List<(Soon, Few)>,
  changes: List<(Soon, Change)>,
  cleared_on: List<Soon>,
) {
  prices = Prices { daily: 1, weekly: 4, monthly: 12, replacement: 50 }
  deliveries = List.filled_by(loads.size, i => Delivery {
    batch_id: i,
    day: 20_000 + loads[i].0,
    pieces: loads[i].1,
    prices,
  })

  events = List.filled_by(changes.size, i => event_on(changes[i].0, i, changes[i].1))
  days = cleared_on.sorted()
  clearings = List.filled_by(days.size, i => event_on(days[i], i, :cleared))

  expect stock.replay(deliveries, events + clearings_that_matter(clearings, deliveries))
    == stock.replay(deliveries, events + clearings)
}
