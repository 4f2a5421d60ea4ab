// The rules for matching, stated for one piece at a time. The code works on whole lots, and is
// proved to agree with this. Nothing here runs, and it calls none of the code that it checks.
part proofs/pieces

import ./batch { Batch, Delivery, Fate, Lot, Mark }
import ./calendar { Day }
import ./stock { Change, Event, is_oldest_first }

pub data Piece { delivery: Delivery, fate: Fate, notice_on: Day?, was_left_behind: Bool }

pub spec fn piece_of(delivery: Delivery, lot: Lot) -> Piece {
  Piece { delivery, fate: lot.fate, notice_on: lot.notice_on, was_left_behind: lot.was_left_behind }
}

pub spec fn copies(piece: Piece, count: Int) -> [Piece] { range_list(0, count).map(_ => piece) }

pub spec fn in_lots(delivery: Delivery, lots: [Lot]) -> [Piece] {
  lots.flat_map(lot => copies(piece_of(delivery, lot), lot.pieces))
}

// ## Marking the oldest pieces

// A ticket can only reach the pieces that had come by its day.
pub spec fn is_out(piece: Piece, day: Day) -> Bool {
  piece.delivery.day <= day and piece.fate is :out
}

pub spec fn is_in_use(piece: Piece, day: Day) -> Bool {
  is_out(piece, day) and piece.notice_on is none
}

pub spec fn is_lost(piece: Piece, day: Day) -> Bool {
  piece.delivery.day <= day and piece.fate is :lost(_)
}

pub spec fn is_overdue(piece: Piece, day: Day) -> Bool {
  piece.fate is :out
    and (piece.was_left_behind or (piece.notice_on is some(given) and day - given >= 28))
}

pub spec fn fits(piece: Piece, mark: Mark, day: Day) -> Bool {
  match mark {
    :pick_up | :leave_behind | :lose_any => is_out(piece, day)
    :notice | :lose_in_use => is_in_use(piece, day)
    :lose_missing => is_out(piece, day) and is_overdue(piece, day)
    :find => is_lost(piece, day)
    :pick_up_noticed => is_out(piece, day) and piece.notice_on is not none
    :find_noticed => is_lost(piece, day) and piece.notice_on is not none
  }
}

pub spec fn marked(piece: Piece, mark: Mark, day: Day) -> Piece {
  match mark {
    :notice => Piece { ..piece, notice_on: day }
    :leave_behind => Piece { ..piece, was_left_behind: true }
    :pick_up_noticed | :pick_up => Piece { ..piece, fate: :returned(day) }
    :find_noticed | :find => if piece.fate is :lost(since) {
      Piece { ..piece, fate: :returned(since) }
    } else {
      piece
    }
    :lose_missing | :lose_in_use | :lose_any => Piece { ..piece, fate: :lost(day) }
  }
}

pub spec fn fitting(pieces: [Piece], mark: Mark, day: Day) -> Int {
  pieces.count(piece => fits(piece, mark, day))
}

// Marks the first `wanted` pieces that fit.
pub spec fn mark_first(pieces: [Piece], mark: Mark, day: Day, wanted: Int) -> [Piece] {
  claim result.size == pieces.size

  last = pieces.last() else return []
  earlier = pieces[..pieces.size - 1]
  is_chosen = fits(last, mark, day) and fitting(earlier, mark, day) < wanted
  mark_first(earlier, mark, day, wanted) + [if is_chosen { marked(last, mark, day) } else { last }]
}

// How many of those that were wanted are left over.
pub spec fn short(pieces: [Piece], mark: Mark, day: Day, wanted: Int) -> Int {
  max(wanted - fitting(pieces, mark, day), 0)
}

// ## Cancelling notices

pub spec fn is_under_notice(piece: Piece) -> Bool {
  piece.fate is :out and piece.notice_on is not none
}

pub spec fn under_notice(pieces: [Piece]) -> Int { pieces.count(piece => is_under_notice(piece)) }

pub spec fn in_use(piece: Piece) -> Piece { Piece { ..piece, notice_on: none } }

// Takes the notice off the last `wanted` pieces that are under one.
pub spec fn cancel_last(pieces: [Piece], wanted: Int) -> [Piece] {
  claim result.size == pieces.size
  claim if wanted == 0 { result == pieces }

  last = pieces.last() else return []
  earlier = pieces[..pieces.size - 1]
  if wanted > 0 and is_under_notice(last) {
    cancel_last(earlier, wanted - 1) + [in_use(last)]
  } else {
    cancel_last(earlier, wanted) + [last]
  }
}

// ## Histories

// Every piece of a part that came to a site, oldest first, and the pieces that nothing accounts
// for.
pub spec data Ledger { pieces: List<Piece>, surplus: Int }

pub spec fn in_batches(batches: [Batch]) -> [Piece] {
  batches.flat_map(each => in_lots(each.delivery, each.lots))
}

// The deliveries are given oldest first.
pub spec fn delivered(deliveries: [Delivery]) -> Ledger {
  Ledger { pieces: deliveries.flat_map(delivery => fresh(delivery)), surplus: 0 }
}

pub spec fn fresh(delivery: Delivery) -> [Piece] {
  copies(Piece { delivery, fate: :out, notice_on: none, was_left_behind: false }, delivery.pieces)
}

pub spec fn left_behind(piece: Piece, day: Day) -> Piece {
  if is_out(piece, day) and piece.delivery.day < day {
    Piece { ..piece, was_left_behind: true }
  } else {
    piece
  }
}

// Of the pieces that had notice, takes those that are out and then those that were written off.
pub spec fn take_noticed(ledger: Ledger, count: Int, day: Day) -> Ledger {
  picked_up = mark_first(ledger.pieces, :pick_up_noticed, day, count)
  not_out = short(ledger.pieces, :pick_up_noticed, day, count)
  Ledger { ..ledger, pieces: mark_first(picked_up, :find_noticed, day, not_out) }
}

// How much of the count that leaves.
pub spec fn not_noticed(ledger: Ledger, count: Int, day: Day) -> Int {
  picked_up = mark_first(ledger.pieces, :pick_up_noticed, day, count)
  short(picked_up, :find_noticed, day, short(ledger.pieces, :pick_up_noticed, day, count))
}

// Of all the pieces, takes those that are out and then those that were written off.
pub spec fn take_back(ledger: Ledger, count: Int, day: Day) -> Ledger {
  picked_up = mark_first(ledger.pieces, :pick_up, day, count)
  not_out = short(ledger.pieces, :pick_up, day, count)
  Ledger {
    pieces: mark_first(picked_up, :find, day, not_out),
    surplus: ledger.surplus + short(picked_up, :find, day, not_out),
  }
}

// What one ticket does. guarantees.stet says what that comes to for a contractor.
pub spec fn after(ledger: Ledger, change: Change, day: Day) -> Ledger {
  Ledger { pieces, surplus } = ledger
  match change {
    :notice(count) => Ledger { pieces: mark_first(pieces, :notice, day, count), surplus }
    :cancelled(count) => Ledger { pieces: cancel_last(pieces, count), surplus }
    :returned(count, true) => take_back(ledger, count, day)
    :returned(count, false) =>
      take_back(take_noticed(ledger, count, day), not_noticed(ledger, count, day), day)
    :written_off(count) => {
      overdue_gone = mark_first(pieces, :lose_missing, day, count)
      not_overdue = short(pieces, :lose_missing, day, count)
      in_use_gone = mark_first(overdue_gone, :lose_in_use, day, not_overdue)
      not_in_use = short(overdue_gone, :lose_in_use, day, not_overdue)
      Ledger { pieces: mark_first(in_use_gone, :lose_any, day, not_in_use), surplus }
    }
    :cleared => Ledger { pieces: pieces.map(piece => left_behind(piece, day)), surplus }
  }
}

pub spec fn after_all(ledger: Ledger, events: [Event]) -> Ledger {
  last = events.last() else return ledger
  after(after_all(ledger, events[..events.size - 1]), last.change, last.day)
}

// While a piece is out, no later one has come back, and while it's in use, none has had notice.
pub spec fn oldest_went_first(all: [Piece]) -> Bool {
  every j in 0..all.size {
    every i in 0..j {
      all[i].delivery.day <= all[j].delivery.day
        and if all[i].fate is :out {
          all[j].fate is not :returned(_)
            and (all[i].notice_on is not none or all[j].notice_on is none)
        }
    }
  }
}

// The pieces that are out stand in the order of their notices, and those with none come last. So
// they fall overdue in that order, and none is ahead of a piece that was written off under notice.
pub spec fn is_queued(all: [Piece], until: Day) -> Bool {
  oldest_went_first(all) and every j in 0..all.size {
    (if all[j].notice_on is some(given) { all[j].delivery.day <= given <= until })
      and every i in 0..j {
        if all[i].fate is :out { may_follow(all[j], all[i]) }
      }
  }
}

pub spec fn may_follow(newer: Piece, older: Piece) -> Bool {
  (older.was_left_behind or not newer.was_left_behind)
    and if newer.notice_on is some(given) {
      newer.fate is :out and older.notice_on is some(earlier) and earlier <= given
    }
}

// How many pieces have had notice, and are still out or billed as lost.
pub spec fn count_noticed(all: [Piece]) -> Int {
  all.count(piece => piece.notice_on is not none and piece.fate is not :returned(_))
}

// ## What's due as lost

pub spec fn due_as_lost(pieces: [Piece], today: Day) -> [Piece] {
  pieces.filter(piece => is_overdue(piece, today))
}

pub spec fn count_out(pieces: [Piece]) -> Int { pieces.count(piece => piece.fate is :out) }

// In cents.
pub spec fn replacement(pieces: [Piece]) -> Int {
  pieces.sum(piece => piece.delivery.prices.replacement.units)
}
