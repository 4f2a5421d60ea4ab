// Lemmas about counts and notices.
part of guarantees

spec fn only_came_back(before: [Piece], now: [Piece], day: Day) -> Bool {
  now.size == before.size and every at, was in before {
    now[at] == was
      or (is_out(was, day) and now[at] == Piece { ..was, fate: :returned(day) })
      or (was.fate is :lost(since) and now[at] == Piece { ..was, fate: :returned(since) })
  }
}

proof fn mark_moves_notices(before: [Piece], mark: Mark, day: Day, wanted: Int) {
  require wanted >= 0, mark is :pick_up_noticed | :find_noticed

  spec now = pieces.mark_first(before, mark, day, wanted)
  claim pieces.fitting(before, :pick_up_noticed, day) == noticed_out(before, day)
  claim pieces.fitting(before, :find_noticed, day) == noticed_lost(before, day)
  claim noticed_out(now, day)
    == max(noticed_out(before, day) - if mark is :pick_up_noticed { wanted } else { 0 }, 0)
  claim noticed_lost(now, day)
    == max(noticed_lost(before, day) - if mark is :find_noticed { wanted } else { 0 }, 0)

  if before.size > 0 {
    mark_moves_notices(before[..before.size - 1], mark, day, wanted)
  }
}

proof fn takes_noticed(before: Ledger, counted: Int, day: Day) {
  require counted >= 0

  spec (was, now) = (before.pieces, pieces.take_noticed(before, counted, day).pieces)
  spec collected = min(counted, noticed_out(was, day))
  spec found = min(counted - collected, noticed_lost(was, day))
  claim pieces.not_noticed(before, counted, day) == counted - collected - found
  claim noticed_out(now, day) == noticed_out(was, day) - collected
  claim noticed_lost(now, day) == noticed_lost(was, day) - found
  claim now.count(piece => is_out(piece, day)) == was.count(piece => is_out(piece, day)) - collected
  claim now.count(piece => is_lost(piece, day)) == was.count(piece => is_lost(piece, day)) - found
  claim only_came_back(was, now, day)
  claim every at, piece in was { piece.notice_on is not none or now[at] == piece }

  spec picked_up = pieces.mark_first(was, :pick_up_noticed, day, counted)
  spec not_out = pieces.short(was, :pick_up_noticed, day, counted)
  pieces.mark_each(was, :pick_up_noticed, day, counted)
  pieces.mark_each(picked_up, :find_noticed, day, not_out)
  pieces.mark_moves(was, :pick_up_noticed, day, counted)
  pieces.mark_moves(picked_up, :find_noticed, day, not_out)
  mark_moves_notices(was, :pick_up_noticed, day, counted)
  mark_moves_notices(picked_up, :find_noticed, day, not_out)
}

proof fn takes_back(before: Ledger, counted: Int, day: Day) {
  require counted >= 0

  spec now = pieces.take_back(before, counted, day)
  spec out = before.pieces.count(piece => is_out(piece, day))
  spec lost = before.pieces.count(piece => is_lost(piece, day))
  claim now.pieces.count(piece => is_out(piece, day)) == max(out - counted, 0)
  claim now.pieces.count(piece => is_lost(piece, day)) == max(lost - max(counted - out, 0), 0)
  claim now.surplus == before.surplus + max(counted - out - lost, 0)
  claim only_came_back(before.pieces, now.pieces, day)
  claim noticed_out(now.pieces, day) <= noticed_out(before.pieces, day)
  claim noticed_lost(now.pieces, day) <= noticed_lost(before.pieces, day)
  claim if counted == 0 { now.pieces == before.pieces }

  spec picked_up = pieces.mark_first(before.pieces, :pick_up, day, counted)
  spec not_out = pieces.short(before.pieces, :pick_up, day, counted)
  pieces.mark_each(before.pieces, :pick_up, day, counted)
  pieces.mark_each(picked_up, :find, day, not_out)
  pieces.mark_moves(before.pieces, :pick_up, day, counted)
  pieces.mark_moves(picked_up, :find, day, not_out)
}

proof fn notice_counts(before: [Piece], day: Day, listed: Int) {
  require listed >= 0

  claim pieces.mark_first(before, :notice, day, listed).count(piece => piece.notice_on == day)
    == before.count(piece => piece.notice_on == day)
      + min(listed, before.count(piece => is_in_use(piece, day)))
}

proof fn lasts_one_ticket(before: Ledger, change: Change, day: Day) {
  spec now = after(before, change, day).pieces
  claim lasts(before.pieces, now, change is :cancelled(_))
  claim every at, was in before.pieces {
    (now[at].fate is not :out or was.fate is :out)
      and (change is :notice(_) | :cancelled(_) or now[at].notice_on == was.notice_on)
  }

  match change {
    :notice(listed) => notice_reaches_its_pieces(before, listed, day)
    :returned(counted, clears_site) => count_returns_its_pieces(before, counted, clears_site, day)
    :written_off(listed) => write_off_loses_its_pieces(before, listed, day)
    :cancelled(listed) => cancelling_frees_its_pieces(before, listed, day)
    :cleared => {}
  }
}

proof fn always_queued(deliveries: [Delivery], events: [Event], until: Day) {
  require is_by_age(deliveries), is_by_day(events, until)

  claim is_queued(after_all(pieces.delivered(deliveries), events).pieces, until)

  if events.last() is some(last) {
    spec earlier = events[..events.size - 1]
    always_queued(deliveries, earlier, last.day)
    pieces.stays_queued(after_all(pieces.delivered(deliveries), earlier), last.change, last.day)
  } else {
    pieces.starts_in_use(deliveries)
  }
}

proof fn notice_adds_waiting(before: [Piece], day: Day, listed: Int) {
  require listed >= 0

  spec now = pieces.mark_first(before, :notice, day, listed)
  claim waiting(now, day)
    == waiting(before, day) + min(listed, before.count(piece => is_in_use(piece, day)))
  claim spared(now, day) == spared(before, day)
}

// Only a loss takes a piece out of the two counts.
proof fn mark_keeps_noticed(before: [Piece], mark: Mark, day: Day, wanted: Int, noticed_by: Day) {
  require wanted >= 0

  spec now = pieces.mark_first(before, mark, day, wanted)
  spec lost = if mark is :lose_missing | :lose_in_use | :lose_any {
    min(wanted, pieces.fitting(before, mark, day))
  } else {
    0
  }

  claim spared(now, noticed_by) >= spared(before, noticed_by)
  claim spared(now, noticed_by) + waiting(now, noticed_by)
    >= spared(before, noticed_by) + waiting(before, noticed_by) - lost

  if before.size > 0 {
    mark_keeps_noticed(before[..before.size - 1], mark, day, wanted, noticed_by)
  }
}

proof fn cancel_keeps_noticed(before: [Piece], wanted: Int, noticed_by: Day) {
  require wanted >= 0

  spec now = pieces.cancel_last(before, wanted)
  claim spared(now, noticed_by) == spared(before, noticed_by)
  claim waiting(now, noticed_by) >= waiting(before, noticed_by) - wanted

  if before.last() is some(last) {
    cancel_keeps_noticed(before[..before.size - 1], pieces.left_after(last, wanted), noticed_by)
  }
}

proof fn pickup_spares_waiting(
  before: [Piece],
  mark: Mark,
  day: Day,
  counted: Int,
  noticed_by: Day,
) {
  require counted >= 0, noticed_by <= day, is_queued(before, day)
  require mark is :pick_up_noticed | :pick_up

  claim spared(pieces.mark_first(before, mark, day, counted), noticed_by)
    >= spared(before, noticed_by) + min(counted, waiting(before, noticed_by))

  if before.last() is some(last) {
    spec earlier = before[..before.size - 1]
    pickup_spares_waiting(earlier, mark, day, counted, noticed_by)
    prove if is_out(last, noticed_by) and had_notice(last, noticed_by) {
      pieces.fitting(earlier, mark, day) == waiting(earlier, noticed_by)
    }
  }
}

proof fn take_back_keeps_noticed(before: Ledger, counted: Int, day: Day, noticed_by: Day) {
  require counted >= 0

  spec (was, now) = (before.pieces, pieces.take_back(before, counted, day).pieces)
  claim spared(now, noticed_by)
    >= spared(pieces.mark_first(was, :pick_up, day, counted), noticed_by)
    >= spared(was, noticed_by)
  claim spared(now, noticed_by) + waiting(now, noticed_by)
    >= spared(was, noticed_by) + waiting(was, noticed_by)

  spec picked_up = pieces.mark_first(was, :pick_up, day, counted)
  mark_keeps_noticed(was, :pick_up, day, counted, noticed_by)
  mark_keeps_noticed(picked_up, :find, day, pieces.short(was, :pick_up, day, counted), noticed_by)
}

proof fn ticket_spares(before: Ledger, change: Change, day: Day, noticed_by: Day) {
  require noticed_by <= day, is_queued(before.pieces, day)

  spec (was, now) = (before.pieces, after(before, change, day).pieces)
  claim spared(now, noticed_by)
    >= spared(was, noticed_by) + min(stock.counted(change), waiting(was, noticed_by))
  claim spared(now, noticed_by) + waiting(now, noticed_by)
    >= spared(was, noticed_by) + waiting(was, noticed_by) - used_up(change)

  match change {
    :notice(listed) => mark_keeps_noticed(was, :notice, day, listed, noticed_by)
    :returned(counted, true) => {
      pickup_spares_waiting(was, :pick_up, day, counted, noticed_by)
      take_back_keeps_noticed(before, counted, day, noticed_by)
    }
    :returned(counted, false) => {
      spec picked_up = pieces.mark_first(was, :pick_up_noticed, day, counted)
      spec not_out = pieces.short(was, :pick_up_noticed, day, counted)
      spec rest = pieces.not_noticed(before, counted, day)
      pickup_spares_waiting(was, :pick_up_noticed, day, counted, noticed_by)
      mark_keeps_noticed(was, :pick_up_noticed, day, counted, noticed_by)
      mark_keeps_noticed(picked_up, :find_noticed, day, not_out, noticed_by)
      take_back_keeps_noticed(pieces.take_noticed(before, counted, day), rest, day, noticed_by)
    }
    :written_off(listed) => {
      spec first = pieces.mark_first(was, :lose_missing, day, listed)
      spec not_overdue = pieces.short(was, :lose_missing, day, listed)
      spec second = pieces.mark_first(first, :lose_in_use, day, not_overdue)
      spec not_in_use = pieces.short(first, :lose_in_use, day, not_overdue)
      mark_keeps_noticed(was, :lose_missing, day, listed, noticed_by)
      mark_keeps_noticed(first, :lose_in_use, day, not_overdue, noticed_by)
      mark_keeps_noticed(second, :lose_any, day, not_in_use, noticed_by)
    }
    :cancelled(listed) => cancel_keeps_noticed(was, listed, noticed_by)
    :cleared => {}
  }
}

proof fn spares_in_the_end(deliveries: [Delivery], history: [Event], at: Int, end: Int) {
  require 0 <= at < end <= history.size,
    is_by_age(deliveries),
    is_by_day(history, history[history.size - 1].day)
  decreases end

  spec (day, later) = (history[at].day, history[at + 1..end])
  spec was = after_all(pieces.delivered(deliveries), history[..at + 1]).pieces
  spec now = after_all(pieces.delivered(deliveries), history[..end]).pieces
  spec promised = waiting(was, day) - later.sum(event => used_up(event.change))
  claim spared(now, day) + waiting(now, day) >= spared(was, day) + promised
  claim spared(now, day)
    >= spared(was, day) + min(promised, later.sum(event => stock.counted(event.change)))

  if end > at + 1 {
    spec (earlier, last) = (history[..end - 1], history[end - 1])
    spares_in_the_end(deliveries, history, at, end - 1)
    always_queued(deliveries, earlier, last.day)
    ticket_spares(after_all(pieces.delivered(deliveries), earlier), last.change, last.day, day)
  }
}

proof fn cancel_undoes_mark(before: [Piece], day: Day, listed: Int) {
  require listed >= 0, pieces.oldest_went_first(before)

  spec reached = min(listed, before.count(piece => is_in_use(piece, day)))
  claim pieces.cancel_last(pieces.mark_first(before, :notice, day, listed), reached) == before

  if before.last() is some(last) {
    spec earlier = before[..before.size - 1]
    cancel_undoes_mark(earlier, day, listed)
  }
}
