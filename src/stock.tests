import ./model { Piece }
import ./money { Prices }

const prices = Prices { daily: 1, weekly: 4, monthly: 12, replacement: 50 }

fn on(offset: Int) -> Day { 20_000 + offset }

// Each tuple has a day first. Ids and turns follow the order of the lists.
fn stock_of(loads: [(Int, Int)], changes: [(Int, Change)]) -> Stock {
  deliveries = List.filled_by(loads.size, i => Delivery {
    batch_id: i,
    day: on(loads[i].0),
    pieces: loads[i].1,
    prices,
  })

  replay(deliveries, List.filled_by(changes.size, i => Event {
    day: on(changes[i].0),
    turn: i,
    change: changes[i].1,
  }))
}

test "a return goes to the oldest delivery, even one that was entered last" {
  stock = stock_of([(5, 10), (0, 10)], [(9, :returned(13, false))])
  expect stock.batches.map(each => (each.delivery.batch_id, each.returned())) == [(1, 10), (0, 3)]
}

test "a return isn't matched to a load that came after it" {
  stock = stock_of([(0, 10), (9, 10)], [(5, :returned(12, false))])
  expect stock.tally() == Tally { delivered: 20, returned: 10, lost: 0, out: 10 }
  expect stock.surplus == 2
}

test "a notice given after that day's pickup is for the pieces that are left" {
  stock = stock_of([(0, 10)], [(5, :returned(5, false)), (5, :notice(5))])
  expect stock.batches[0].lots[1] == Lot { pieces: 5, notice_on: on(5) }
}

test "a theft doesn't use up a notice, but writing off overdue pieces does" {
  stolen = stock_of([(0, 10)], [(5, :notice(4)), (6, :written_off(1)), (9, :returned(4, false))])
  expect stolen.batches[0].lots[0] == Lot { pieces: 4, fate: :returned(on(9)), notice_on: on(5) }

  overdue = stock_of([(0, 10)], [(5, :notice(4)), (33, :written_off(4))])
  expect overdue.batches[0].lots[1] == Lot { pieces: 6 }
}

test "cancelling takes the latest notice first, and within it the newest delivery" {
  stock = stock_of([(0, 10), (1, 10)], [(5, :notice(4)), (6, :notice(9)), (7, :cancelled(5))])
  expect stock.batches[0].lots
    == [Lot { pieces: 4, notice_on: on(5) }, Lot { pieces: 4, notice_on: on(6) }, Lot { pieces: 2 }]
  expect stock.batches[1].lots == [Lot { pieces: 10 }]
}

test "cancelling takes the pieces that there are, and none that are back or written off" {
  changes: List<(Int, Change)> = [
    (1, :notice(6)),
    (2, :returned(1, false)),
    (30, :written_off(2)),
    (31, :cancelled(9)),
  ]
  expect stock_of([(0, 10)], changes).batches[0].lots == [
    Lot { pieces: 1, fate: :returned(on(2)), notice_on: on(1) },
    Lot { pieces: 2, fate: :lost(on(30)), notice_on: on(1) },
    Lot { pieces: 7 },
  ]
}

// ## Against a model that follows each piece by itself

type Few = Int where 1 <= it <= 6
type Week = Int where 0 <= it <= 6

type Step =
  | deliver(Few)
  | give_notice(Few)
  | cancel(Few)
  | bring_back(Few, Bool)
  | lose(Few)
  | clear

fn history_of(steps: [(Week, Step)]) -> (List<(Int, Int)>, List<(Int, Change)>) {
  var loads = List<(Int, Int)>(), changes = List<(Int, Change)>()
  for (week, step) in steps {
    match step {
      :deliver(count) => loads.push((week * 7, count))
      :give_notice(count) => changes.push((week * 7, :notice(count)))
      :cancel(count) => changes.push((week * 7, :cancelled(count)))
      :bring_back(count, clears_site) => changes.push((week * 7, :returned(count, clears_site)))
      :lose(count) => changes.push((week * 7, :written_off(count)))
      :clear => changes.push((week * 7, :cleared))
    }
  }

  (loads, changes)
}

fn pieces_of(stock: Stock) -> List<Piece> {
  stock.batches.flat_map(each => each.lots.flat_map(lot => List.filled(lot.pieces, Piece {
    batch_id: each.delivery.batch_id,
    came: each.delivery.day,
    notice_on: lot.notice_on,
    fate: lot.fate,
    is_left: lot.was_left_behind,
  })))
}

test "every piece has the history that the model gives it" (steps: List<(Week, Step)>) {
  (loads, changes) = history_of(steps)
  var expected = List<Piece>(), surplus = 0
  for today in 0..=42 {
    for batch_id, (day, count) in loads {
      if day == today { expected.grow_by(count, Piece { batch_id, came: on(day) }) }
    }

    for (day, change) in changes {
      if day == today { surplus += model.step(edit expected, on(day), change) }
    }
  }

  stock = stock_of(loads, changes)
  pieces = pieces_of(stock)
  expect pieces == expected and stock.surplus == surplus

  // The harm: a piece that was still in use goes back while one under notice waits.
  for at, piece in pieces {
    if piece.fate is :out and piece.notice_on is some(given) {
      expect not pieces[at..].any(
        later => later.fate is :returned(day) and day > given and later.notice_on is none
      )
    }
  }
}

test "after any history, a count passes over no piece that had notice" (
  steps: [(Week, Step); 12],
  counted: Few,
) {
  (loads, changes) = history_of(steps)
  before = pieces_of(stock_of(loads, changes))
  now = pieces_of(stock_of(loads, changes + [(42, :returned(counted, false))]))
  if now.any(piece => piece.notice_on is not none and piece.fate is not :returned(_)) {
    expect now.filter(piece => piece.notice_on is none)
      == before.filter(piece => piece.notice_on is none)
  }
}
