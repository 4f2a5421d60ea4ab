// Lemmas about notices.
part of guarantees

proof fn notice_counts(before: [Piece], day: Day, listed: Int) {
  require listed >= 0

  claim pieces.mark_first(before, :notice, day, listed).count(piece => piece.notice_on == day)
    == before.count(piece => piece.notice_on == day)
      + min(listed, before.count(piece => is_in_use(piece, day)))
}

proof fn lasts_one_ticket(before: Ledger, change: Change, day: Day) {
  spec now = after(before, change, day).pieces
  claim lasts(before.pieces, now)
  claim every at, was in before.pieces {
    (now[at].fate is not :out or was.fate is :out)
      and (change is :notice(_) or now[at].notice_on == was.notice_on)
  }

  match change {
    :notice(listed) => notice_reaches_its_pieces(before, listed, day)
    :returned(counted) => count_returns_its_pieces(before, counted, day)
    :written_off(listed) => write_off_loses_its_pieces(before, listed, day)
    :cleared => {}
  }
}

// The pieces that are out stand in the order of their notices, and those with none come last.
spec fn is_queued(all: [Piece], until: Day) -> Bool {
  every j in 0..all.size {
    (all[j].notice_on else until) <= until and every i in 0..j {
      all[i].delivery.day <= all[j].delivery.day
        and if all[i].fate is :out and all[j].fate is :out and all[j].notice_on is some(given) {
          all[i].notice_on is some(earlier) and earlier <= given
        }
    }
  }
}

proof fn always_queued(deliveries: [Delivery], events: [Event], until: Day) {
  require is_by_age(deliveries), is_by_day(events, until)

  claim is_queued(after_all(pieces.delivered(deliveries), events).pieces, until)

  if events.last() is some(last) {
    spec earlier = events[..events.size - 1]
    always_queued(deliveries, earlier, last.day)
    stays_queued(after_all(pieces.delivered(deliveries), earlier), last.change, last.day)
  } else {
    starts_queued(deliveries, until)
  }
}

proof fn starts_queued(deliveries: [Delivery], until: Day) {
  require is_by_age(deliveries)

  spec all = pieces.delivered(deliveries).pieces
  claim is_queued(all, until)
  claim every piece in all {
    piece.notice_on is none and deliveries.last() is some(last) and piece.delivery.day <= last.day
  }

  if deliveries.last() is some(last) {
    spec earlier = deliveries[..deliveries.size - 1]
    starts_queued(earlier, until)
    prove all == pieces.delivered(earlier).pieces + pieces.fresh(last)
  }
}

proof fn stays_queued(before: Ledger, change: Change, day: Day) {
  require is_queued(before.pieces, day)

  claim is_queued(after(before, change, day).pieces, day)

  lasts_one_ticket(before, change, day)
  if change is :notice(listed) {
    notice_reaches_its_pieces(before, listed, day)
    pieces.marks_no_later_piece_first(before.pieces, :notice, day, listed)
  }
}

proof fn takes_from_the_front(before: Ledger, counted: Pieces, day: Day) {
  spec now = after(before, :returned(counted), day).pieces
  claim now.size == before.pieces.size and every j in 0..now.size {
    every i in 0..j {
      if before.pieces[j].fate is :out
          and now[j].fate is not :out
          and is_out(before.pieces[i], day) {
        now[i].fate is not :out
      }
    }
  }

  spec picked_up = pieces.mark_first(before.pieces, :pick_up, day, counted)
  pieces.marks_no_later_piece_first(before.pieces, :pick_up, day, counted)
  pieces.mark_each(picked_up, :find, day, pieces.short(before.pieces, :pick_up, day, counted))
}
