// Lemmas that take the code's lots and batches to single pieces.
part of pieces

pub proof fn mark_joined(front: [Piece], back: [Piece], mark: Mark, day: Day, wanted: Int) {
  claim mark_first(front + back, mark, day, wanted)
    == mark_first(front, mark, day, wanted)
      + mark_first(back, mark, day, short(front, mark, day, wanted))

  if back.size > 0 { mark_joined(front, back[..back.size - 1], mark, day, wanted) }
}

pub proof fn mark_nothing(pieces: [Piece], mark: Mark, day: Day, wanted: Int) {
  claim if wanted == 0 or fitting(pieces, mark, day) == 0 {
    mark_first(pieces, mark, day, wanted) == pieces
  }
}

pub proof fn none_can_take(delivery: Delivery, lots: [Lot], mark: Mark, day: Day, wanted: Int) {
  require every lot in lots { not fits(piece_of(delivery, lot), mark, day) }

  claim fitting(in_lots(delivery, lots), mark, day) == 0
  claim mark_first(in_lots(delivery, lots), mark, day, wanted) == in_lots(delivery, lots)

  mark_nothing(in_lots(delivery, lots), mark, day, wanted)
}

pub proof fn mark_copies(piece: Piece, count: Int, mark: Mark, day: Day, wanted: Int) {
  require count >= 0, wanted >= 0

  spec taken = if fits(piece, mark, day) { min(wanted, count) } else { 0 }
  claim fitting(copies(piece, count), mark, day) == if fits(piece, mark, day) { count } else { 0 }
  claim mark_first(copies(piece, count), mark, day, wanted)
    == copies(marked(piece, mark, day), taken) + copies(piece, count - taken)

  if count > 0 { mark_copies(piece, count - 1, mark, day, wanted) }
}

pub proof fn clear_batch(delivery: Delivery, lots: [Lot], day: Day) {
  require lots.sum(lot => lot.pieces) == delivery.pieces

  spec pieces = in_lots(delivery, lots)
  claim pieces.map(piece => left_behind(piece, day))
    == if delivery.day < day {
      mark_first(pieces, :leave_behind, day, delivery.pieces)
    } else {
      pieces
    }

  lots_hold(delivery, lots)
  mark_each(pieces, :leave_behind, day, delivery.pieces)
}

pub proof fn lots_hold(delivery: Delivery, lots: [Lot]) {
  claim in_lots(delivery, lots).size == lots.sum(lot => lot.pieces)
  claim every piece in in_lots(delivery, lots) { piece.delivery == delivery }
}

pub proof fn mark_each(pieces: [Piece], mark: Mark, day: Day, wanted: Int) {
  claim every at, piece in pieces {
    is_chosen = fits(piece, mark, day) and fitting(pieces[..at], mark, day) < wanted
    mark_first(pieces, mark, day, wanted)[at]
      == if is_chosen { marked(piece, mark, day) } else { piece }
  }
}

pub proof fn none_have_come(batches: [Batch], mark: Mark, day: Day) {
  require every each in batches { each.delivery.day > day }

  claim fitting(in_batches(batches), mark, day) == 0

  if batches.last() is some(last) {
    none_have_come(batches[..batches.size - 1], mark, day)
    lots_hold(last.delivery, last.lots)
  }
}

// Marking can stop once it has enough, or reaches a batch that hadn't come.
pub proof fn stop_at(batches: [Batch], at: Int, mark: Mark, day: Day, wanted: Int) {
  require 0 <= at < batches.size, is_oldest_first(batches)
  require short(in_batches(batches[..at]), mark, day, wanted) == 0 or batches[at].delivery.day > day

  spec done = in_batches(batches[..at])
  spec rest = in_batches(batches[at..])
  claim mark_first(in_batches(batches), mark, day, wanted)
    == mark_first(done, mark, day, wanted) + rest
  claim short(in_batches(batches), mark, day, wanted) == short(done, mark, day, wanted)

  if batches[at].delivery.day > day { none_have_come(batches[at..], mark, day) }
  mark_nothing(rest, mark, day, short(done, mark, day, wanted))
  mark_joined(done, rest, mark, day, wanted)
}

pub proof fn new_batches(batches: [Batch], deliveries: [Delivery]) {
  require batches.size == deliveries.size
  require every at, each in batches {
    each.delivery == deliveries[at] and each.lots == [Lot { pieces: each.delivery.pieces }]
  }

  claim in_batches(batches) == deliveries.flat_map(delivery => fresh(delivery))

  if batches.last() is some(last) {
    new_batches(batches[..batches.size - 1], deliveries[..batches.size - 1])
    prove in_lots(last.delivery, last.lots) == fresh(last.delivery)
  }
}

pub proof fn clear_batches(before: [Batch], cleared: [Batch], day: Day) {
  require before.size == cleared.size
  require every at, each in cleared {
    in_lots(each.delivery, each.lots)
      == in_lots(before[at].delivery, before[at].lots).map(piece => left_behind(piece, day))
  }

  claim in_batches(cleared) == in_batches(before).map(piece => left_behind(piece, day))

  if before.size > 0 {
    clear_batches(before[..before.size - 1], cleared[..before.size - 1], day)
  }
}

// How marking changes the numbers of pieces that are out and lost.
pub proof fn mark_moves(pieces: [Piece], mark: Mark, day: Day, wanted: Int) {
  require wanted >= 0

  spec now = mark_first(pieces, mark, day, wanted)
  spec taken = min(wanted, fitting(pieces, mark, day))
  spec is_loss = mark is :lose_missing | :lose_in_use | :lose_any
  claim now.count(piece => is_out(piece, day))
    == pieces.count(piece => is_out(piece, day))
      - if is_loss or mark is :pick_up_noticed | :pick_up { taken } else { 0 }
  claim now.count(piece => is_lost(piece, day))
    == pieces.count(piece => is_lost(piece, day))
      + if is_loss { taken } else if mark is :find_noticed | :find { -taken } else { 0 }
  claim if taken < wanted and mark is not :leave_behind {
    every piece in now { not fits(piece, mark, day) }
  }

  if pieces.size > 0 { mark_moves(pieces[..pieces.size - 1], mark, day, wanted) }
}

pub spec fn noticed_gain(mark: Mark, taken: Int) -> Int {
  match mark {
    :notice => taken
    :pick_up_noticed | :find_noticed => -taken
    else => 0
  }
}

pub proof fn mark_moves_noticed(pieces: [Piece], mark: Mark, day: Day, wanted: Int) {
  require wanted >= 0

  claim count_noticed(mark_first(pieces, mark, day, wanted))
    <= count_noticed(pieces) + noticed_gain(mark, min(wanted, fitting(pieces, mark, day)))

  if pieces.size > 0 {
    mark_moves_noticed(pieces[..pieces.size - 1], mark, day, wanted)
  }
}

pub proof fn none_noticed(pieces: [Piece], day: Day, wanted: Int) {
  claim if count_noticed(pieces) == 0 {
    fitting(pieces, :pick_up_noticed, day) == 0
      and fitting(pieces, :find_noticed, day) == 0
      and mark_first(pieces, :pick_up_noticed, day, wanted) == pieces
      and mark_first(pieces, :find_noticed, day, wanted) == pieces
  }
}

pub proof fn cancel_joined(front: [Piece], back: [Piece], wanted: Int) {
  require wanted >= 0

  claim cancel_last(front + back, wanted)
    == cancel_last(front, max(wanted - under_notice(back), 0)) + cancel_last(back, wanted)

  if back.last() is some(last) {
    cancel_joined(front, back[..back.size - 1], left_after(last, wanted))
  }
}

pub spec fn left_after(last: Piece, wanted: Int) -> Int {
  if wanted > 0 and is_under_notice(last) { wanted - 1 } else { wanted }
}

pub proof fn copies_add_up(piece: Piece, first: Int, second: Int) {
  require first >= 0, second >= 0

  claim copies(piece, first + second) == copies(piece, first) + copies(piece, second)
}

pub proof fn cancel_copies(piece: Piece, count: Int, wanted: Int) {
  require count >= 0, wanted >= 0

  spec taken = if is_under_notice(piece) { min(wanted, count) } else { 0 }
  claim under_notice(copies(piece, count)) == if is_under_notice(piece) { count } else { 0 }
  claim cancel_last(copies(piece, count), wanted)
    == copies(piece, count - taken) + copies(in_use(piece), taken)

  if count > 0 { cancel_copies(piece, count - 1, left_after(piece, wanted)) }
}

pub proof fn cancel_moves(pieces: [Piece], wanted: Int) {
  require wanted >= 0

  claim under_notice(cancel_last(pieces, wanted)) == max(under_notice(pieces) - wanted, 0)
  claim count_noticed(cancel_last(pieces, wanted)) <= count_noticed(pieces)

  if pieces.last() is some(last) {
    cancel_moves(pieces[..pieces.size - 1], left_after(last, wanted))
  }
}

pub proof fn cancel_each(pieces: [Piece], wanted: Int) {
  require wanted >= 0

  spec now = cancel_last(pieces, wanted)
  claim every at, was in pieces {
    now[at] == was or (is_under_notice(was) and now[at] == in_use(was))
  }

  claim every j in 0..pieces.size {
    every i in 0..j {
      if is_under_notice(now[j]) { now[i] == pieces[i] }
    }
  }

  if pieces.last() is some(last) {
    cancel_each(pieces[..pieces.size - 1], left_after(last, wanted))
  }
}

pub proof fn starts_in_use(deliveries: [Delivery]) {
  require every i in 0..deliveries.size {
    every j in i..deliveries.size { deliveries[i].day <= deliveries[j].day }
  }

  spec all = delivered(deliveries).pieces
  claim oldest_went_first(all) and count_noticed(all) == 0
  claim every piece in all { piece.notice_on is none and not piece.was_left_behind }
  claim every piece in all {
    deliveries.last() is some(last) and piece.delivery.day <= last.day
  }

  if deliveries.size > 0 { starts_in_use(deliveries[..deliveries.size - 1]) }
}

// A written-off piece is only found once the pieces that are ahead of it have been picked up.
proof fn mark_keeps_order(pieces: [Piece], mark: Mark, day: Day, wanted: Int) {
  require wanted >= 0, is_queued(pieces, day), mark is not :leave_behind
  require if mark is :find and wanted > 0 {
    every piece in pieces { not fits(piece, :pick_up, day) }
  }

  require if mark is :find_noticed and wanted > 0 {
    every piece in pieces { not fits(piece, :pick_up_noticed, day) }
  }

  claim is_queued(mark_first(pieces, mark, day, wanted), day)

  mark_each(pieces, mark, day, wanted)
}

proof fn take_back_keeps_order(ledger: Ledger, count: Int, day: Day) {
  require count >= 0, is_queued(ledger.pieces, day)

  claim is_queued(take_back(ledger, count, day).pieces, day)

  spec picked_up = mark_first(ledger.pieces, :pick_up, day, count)
  mark_keeps_order(ledger.pieces, :pick_up, day, count)
  mark_moves(ledger.pieces, :pick_up, day, count)
  mark_keeps_order(picked_up, :find, day, short(ledger.pieces, :pick_up, day, count))
}

pub proof fn stays_queued(ledger: Ledger, change: Change, day: Day) {
  require is_queued(ledger.pieces, day)

  claim is_queued(after(ledger, change, day).pieces, day)

  // The prover needs only some of these steps, but they show that each pass keeps the order.
  spec was = ledger.pieces
  match change {
    :notice(count) => mark_keeps_order(was, :notice, day, count)
    :returned(count, true) => take_back_keeps_order(ledger, count, day)
    :returned(count, false) => {
      spec picked_up = mark_first(was, :pick_up_noticed, day, count)
      spec not_out = short(was, :pick_up_noticed, day, count)
      mark_keeps_order(was, :pick_up_noticed, day, count)
      mark_moves(was, :pick_up_noticed, day, count)
      mark_keeps_order(picked_up, :find_noticed, day, not_out)
      take_back_keeps_order(take_noticed(ledger, count, day), not_noticed(ledger, count, day), day)
    }
    :written_off(count) => {
      spec first = mark_first(was, :lose_missing, day, count)
      spec not_overdue = short(was, :lose_missing, day, count)
      spec second = mark_first(first, :lose_in_use, day, not_overdue)
      mark_keeps_order(was, :lose_missing, day, count)
      mark_keeps_order(first, :lose_in_use, day, not_overdue)
      mark_keeps_order(second, :lose_any, day, short(first, :lose_in_use, day, not_overdue))
    }
    :cancelled(count) => cancel_each(was, count)
    :cleared => {}
  }
}

pub proof fn due_with_copies(earlier: [Piece], piece: Piece, count: Int, today: Day) {
  require count >= 0

  spec all = earlier + copies(piece, count)
  spec (was, now) = (due_as_lost(earlier, today), due_as_lost(all, today))
  spec added = if is_overdue(piece, today) { count } else { 0 }
  claim now.size == was.size + added
  claim replacement(now) == replacement(was) + piece.delivery.prices.replacement.units * added

  if count > 0 {
    due_with_copies(earlier, piece, count - 1, today)
    prove all == earlier + copies(piece, count - 1) + [piece]
  }
}

pub proof fn out_in_lots(delivery: Delivery, lots: [Lot]) {
  claim count_out(in_lots(delivery, lots))
    == lots.sum(lot => if lot.fate is :out { lot.pieces } else { 0 })

  if lots.last() is some(last) {
    spec earlier = lots[..lots.size - 1]
    out_in_lots(delivery, earlier)
  }
}
