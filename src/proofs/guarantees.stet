// Lemmas about notices.
part of guarantees

proof fn notice_counts(before: [Piece], day: Day, listed: Int) {
  require listed >= 0

  claim pieces.mark_first(before, :notice, day, listed).count(piece => piece.notice_on == day)
    == before.count(piece => piece.notice_on == day)
      + min(listed, before.count(piece => is_in_use(piece, day)))
}

proof fn lasts_one_ticket(before: Ledger, change: Change, day: Day) {
  spec now = after(before, change, day).pieces
  claim lasts(before.pieces, now)
  claim every at, was in before.pieces {
    (now[at].fate is not :out or was.fate is :out)
      and (change is :notice(_) or now[at].notice_on == was.notice_on)
  }

  match change {
    :notice(listed) => notice_reaches_its_pieces(before, listed, day)
    :returned(counted) => count_returns_its_pieces(before, counted, day)
    :written_off(listed) => write_off_loses_its_pieces(before, listed, day)
    :cleared => {}
  }
}

// The pieces that are out stand in the order of their notices, and those with none come last.
spec fn is_queued(all: [Piece], until: Day) -> Bool {
  every j in 0..all.size {
    (all[j].notice_on else until) <= until and every i in 0..j {
      all[i].delivery.day <= all[j].delivery.day
        and if all[i].fate is :out and all[j].fate is :out and all[j].notice_on is some(given) {
          all[i].notice_on is some(earlier) and earlier <= given
        }
    }
  }
}

proof fn always_queued(deliveries: [Delivery], events: [Event], until: Day) {
  require is_by_age(deliveries), is_by_day(events, until)

  claim is_queued(after_all(pieces.delivered(deliveries), events).pieces, until)

  if events.last() is some(last) {
    spec earlier = events[..events.size - 1]
    always_queued(deliveries, earlier, last.day)
    stays_queued(after_all(pieces.delivered(deliveries), earlier), last.change, last.day)
  } else {
    starts_queued(deliveries, until)
  }
}

proof fn starts_queued(deliveries: [Delivery], until: Day) {
  require is_by_age(deliveries)

  spec all = pieces.delivered(deliveries).pieces
  claim is_queued(all, until)
  claim every piece in all {
    piece.notice_on is none and deliveries.last() is some(last) and piece.delivery.day <= last.day
  }

  if deliveries.last() is some(last) {
    spec earlier = deliveries[..deliveries.size - 1]
    starts_queued(earlier, until)
  }
}

proof fn stays_queued(before: Ledger, change: Change, day: Day) {
  require is_queued(before.pieces, day)

  claim is_queued(after(before, change, day).pieces, day)

  lasts_one_ticket(before, change, day)
  if change is :notice(listed) {
    notice_reaches_its_pieces(before, listed, day)
    pieces.marks_no_later_piece_first(before.pieces, :notice, day, listed)
  }
}

proof fn takes_from_the_front(before: Ledger, counted: Pieces, day: Day) {
  spec now = after(before, :returned(counted), day).pieces
  claim now.size == before.pieces.size and every j in 0..now.size {
    every i in 0..j {
      if before.pieces[j].fate is :out
          and now[j].fate is not :out
          and is_out(before.pieces[i], day) {
        now[i].fate is not :out
      }
    }
  }

  spec picked_up = pieces.mark_first(before.pieces, :pick_up, day, counted)
  pieces.marks_no_later_piece_first(before.pieces, :pick_up, day, counted)
  pieces.mark_each(picked_up, :find, day, pieces.short(before.pieces, :pick_up, day, counted))
}

proof fn notice_adds_waiting(before: [Piece], day: Day, listed: Int) {
  require listed >= 0

  spec now = pieces.mark_first(before, :notice, day, listed)
  claim waiting(now, day)
    == waiting(before, day) + min(listed, before.count(piece => is_in_use(piece, day)))
  claim spared(now, day) == spared(before, day)
}

// Only a loss takes a piece out of the two counts.
proof fn mark_keeps_noticed(before: [Piece], mark: Mark, day: Day, wanted: Int, noticed_by: Day) {
  require wanted >= 0

  spec now = pieces.mark_first(before, mark, day, wanted)
  spec lost = if mark is :lose_missing | :lose_in_use | :lose_any {
    min(wanted, pieces.fitting(before, mark, day))
  } else {
    0
  }

  claim spared(now, noticed_by) >= spared(before, noticed_by)
  claim spared(now, noticed_by) + waiting(now, noticed_by)
    >= spared(before, noticed_by) + waiting(before, noticed_by) - lost

  if before.size > 0 {
    mark_keeps_noticed(before[..before.size - 1], mark, day, wanted, noticed_by)
  }
}

proof fn pickup_spares_waiting(before: [Piece], day: Day, counted: Int, noticed_by: Day) {
  require counted >= 0, noticed_by <= day, is_queued(before, day)

  claim spared(pieces.mark_first(before, :pick_up, day, counted), noticed_by)
    >= spared(before, noticed_by) + min(counted, waiting(before, noticed_by))

  if before.last() is some(last) {
    spec earlier = before[..before.size - 1]
    pickup_spares_waiting(earlier, day, counted, noticed_by)
    prove if is_out(last, noticed_by) and had_notice(last, noticed_by) {
      pieces.fitting(earlier, :pick_up, day) == waiting(earlier, noticed_by)
    }
  }
}

proof fn ticket_spares(before: Ledger, change: Change, day: Day, noticed_by: Day) {
  require noticed_by <= day, is_queued(before.pieces, day)

  spec (was, now) = (before.pieces, after(before, change, day).pieces)
  claim spared(now, noticed_by)
    >= spared(was, noticed_by) + min(stock.counted(change), waiting(was, noticed_by))
  claim spared(now, noticed_by) + waiting(now, noticed_by)
    >= spared(was, noticed_by) + waiting(was, noticed_by) - written_off(change)

  match change {
    :notice(listed) => mark_keeps_noticed(was, :notice, day, listed, noticed_by)
    :returned(counted) => {
      pickup_spares_waiting(was, day, counted, noticed_by)
      mark_keeps_noticed(was, :pick_up, day, counted, noticed_by)
      spec picked_up = pieces.mark_first(was, :pick_up, day, counted)
      mark_keeps_noticed(
        picked_up,
        :find,
        day,
        pieces.short(was, :pick_up, day, counted),
        noticed_by,
      )
    }
    :written_off(listed) => {
      spec first = pieces.mark_first(was, :lose_missing, day, listed)
      spec not_overdue = pieces.short(was, :lose_missing, day, listed)
      spec second = pieces.mark_first(first, :lose_in_use, day, not_overdue)
      spec not_in_use = pieces.short(first, :lose_in_use, day, not_overdue)
      mark_keeps_noticed(was, :lose_missing, day, listed, noticed_by)
      mark_keeps_noticed(first, :lose_in_use, day, not_overdue, noticed_by)
      mark_keeps_noticed(second, :lose_any, day, not_in_use, noticed_by)
    }
    :cleared => {}
  }
}

proof fn spares_in_the_end(deliveries: [Delivery], history: [Event], at: Int, end: Int) {
  require 0 <= at < end <= history.size,
    is_by_age(deliveries),
    is_by_day(history, history[history.size - 1].day)
  decreases end

  spec (day, later) = (history[at].day, history[at + 1..end])
  spec was = after_all(pieces.delivered(deliveries), history[..at + 1]).pieces
  spec now = after_all(pieces.delivered(deliveries), history[..end]).pieces
  spec promised = waiting(was, day) - later.sum(event => written_off(event.change))
  claim spared(now, day) + waiting(now, day) >= spared(was, day) + promised
  claim spared(now, day)
    >= spared(was, day) + min(promised, later.sum(event => stock.counted(event.change)))

  if end > at + 1 {
    spec (earlier, last) = (history[..end - 1], history[end - 1])
    spares_in_the_end(deliveries, history, at, end - 1)
    always_queued(deliveries, earlier, last.day)
    ticket_spares(after_all(pieces.delivered(deliveries), earlier), last.change, last.day, day)
  }
}
