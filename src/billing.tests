import ./money { Prices }

const first: Day = 20_000

fn ten_tubes() -> Batch {
  prices = Prices { daily: 1, weekly: 4, monthly: 12, replacement: 50 }
  Batch(Delivery { batch_id: 1, day: first, pieces: 10, prices })
}

// Bills the batches through their nth day, and returns the new lines.
fn bill(batches: [Batch], edit billed: List<Line>, nth_day: Int) -> Text {
  lines = lines_due(batches, billed, first + nth_day - 1)
  billed.extend(lines)
  lines.map(line => "{line.quantity} {line.item.charge.name}").join(", ")
}

test "days are credited once a week is cheaper, and weeks once a month is" {
  var billed = List<Line>()
  batches = [ten_tubes()]
  expect bill(batches, edit billed, 0) == ""
  expect bill(batches, edit billed, 3) == "30 daily"
  expect bill(batches, edit billed, 3) == ""
  expect bill(batches, edit billed, 5) == "-30 daily, 10 weekly"
  expect bill(batches, edit billed, 7) == ""
  expect bill(batches, edit billed, 22) == "-10 weekly, 10 monthly"
  expect billed.sum(line => line.amount()) == 120
}

test "rent runs on after a notice, and is credited for the pieces that come back" {
  var billed = List<Line>(), tubes = ten_tubes()
  _ = tubes.mark(:notice, first + 2, 10)
  expect bill([tubes], edit billed, 4) == "40 daily"

  _ = tubes.mark(:pick_up, first + 4, 9)
  expect bill([tubes], edit billed, 4) == "-18 daily"

  _ = tubes.mark(:lose_any, first + 14, 1)
  expect bill([tubes], edit billed, 14) == "-4 daily, 2 weekly"
  expect bill([tubes], edit billed, 99) == "1 replacement"
}

test "pieces that go back on the day that they came cost one day" {
  var billed = List<Line>(), tubes = ten_tubes()
  _ = tubes.mark(:pick_up, first, 10)
  expect bill([tubes], edit billed, 30) == "10 daily"
}

test "a batch that turns out not to have been delivered is credited in full" {
  var billed = List<Line>()
  expect bill([ten_tubes()], edit billed, 9) == "20 daily, 10 weekly"
  expect bill([], edit billed, 9) == "-20 daily, -10 weekly"
}
