const first: Day = 20_000

fn ten_tubes() -> Batch {
  prices = Prices { daily: 1, weekly: 4, monthly: 12, replacement: 50 }
  Batch(Delivery { batch_id: 1, day: first, pieces: 10, prices })
}

test "a batch splits into lots as its pieces part ways" {
  var batch = ten_tubes()
  expect batch.mark(:notice, first + 3, 6) == 0
  expect batch.mark(:pick_up, first + 5, 4) == 0
  expect batch.lots == [
    Lot { pieces: 4, fate: :returned(first + 5), notice_on: first + 3 },
    Lot { pieces: 2, notice_on: first + 3 },
    Lot { pieces: 4 },
  ]

  expect batch.mark(:lose_any, first + 6, 9) == 3
  expect (batch.returned(), batch.lost(), batch.out()) == (4, 6, 0)
}

test "a piece is missing 28 days after its notice, or once the site is cleared" {
  lot = Lot { pieces: 1, notice_on: first }
  expect not lot.is_missing(first + 27) and lot.is_missing(first + 28)
  expect not Lot { ..lot, fate: :returned(first + 30) }.is_missing(first + 40)
  expect not Lot { pieces: 1 }.is_missing(first + 999)
  expect Lot { pieces: 1, was_left_behind: true }.is_missing(first)
}

test "a lost piece that's found keeps the day that its rent stopped" {
  var batch = ten_tubes()
  _ = batch.mark(:lose_any, first + 6, 10)
  expect batch.mark(:find, first + 90, 10) == 0
  expect batch.lots == [Lot { pieces: 10, fate: :returned(first + 6) }]
}
