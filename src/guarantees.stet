// What a contractor can count on. `replay` is proved to follow the rules in pieces.stet, and these
// prove that those rules do no harm. Nothing calls them.
part proofs/guarantees

import ./batch { Delivery, Mark, Pieces }
import ./calendar { Day }
import ./pieces {
  Ledger, Piece, after, after_all, is_in_use, is_lost, is_out, is_overdue, is_queued,
}
import ./stock { Change, Event }

// ## Counts and write-offs

// A count takes as many pieces off the site as it can, with the pickup's date. Only written-off
// pieces that had notice go ahead of any of those, and not when the site is cleared.
pub proof fn count_returns_its_pieces(
  before: Ledger,
  counted: Pieces,
  clears_site: Bool,
  day: Day,
) {
  spec now = after(before, :returned(counted, clears_site), day)
  spec out = before.pieces.count(piece => is_out(piece, day))
  spec lost = before.pieces.count(piece => is_lost(piece, day))
  spec past_notices = max(counted - noticed_out(before.pieces, day), 0)
  spec found_first = if clears_site {
    0
  } else {
    min(past_notices, noticed_lost(before.pieces, day))
  }

  claim now.pieces.count(piece => is_out(piece, day)) == max(out - (counted - found_first), 0)
  claim now.pieces.count(piece => is_lost(piece, day))
    == max(lost - max(counted - out, found_first), 0)
  claim if not clears_site {
    noticed_out(now.pieces, day) == max(noticed_out(before.pieces, day) - counted, 0)
      and noticed_lost(now.pieces, day) == noticed_lost(before.pieces, day) - found_first
  }

  // So nothing is surplus while a piece is out, or is billed as lost.
  claim now.surplus == before.surplus + max(counted - out - lost, 0)

  claim now.pieces.size == before.pieces.size and every at, was in before.pieces {
    now.pieces[at] == was
      or (is_out(was, day) and now.pieces[at] == Piece { ..was, fate: :returned(day) })
      or (was.fate is :lost(since) and now.pieces[at] == Piece { ..was, fate: :returned(since) })
  }

  if clears_site {
    takes_back(before, counted, day)
  } else {
    takes_noticed(before, counted, day)
    takes_back(
      pieces.take_noticed(before, counted, day),
      pieces.not_noticed(before, counted, day),
      day,
    )
  }
}

pub spec fn noticed_out(all: [Piece], day: Day) -> Int {
  all.count(piece => is_out(piece, day) and piece.notice_on is not none)
}

pub spec fn noticed_lost(all: [Piece], day: Day) -> Int {
  all.count(piece => is_lost(piece, day) and piece.notice_on is not none)
}

// A write-off loses just as many pieces as it lists, or all that are out if that's fewer.
pub proof fn write_off_loses_its_pieces(before: Ledger, listed: Pieces, day: Day) {
  spec now = after(before, :written_off(listed), day)
  spec out = before.pieces.count(piece => is_out(piece, day))

  claim now.pieces.count(piece => is_lost(piece, day))
    == before.pieces.count(piece => is_lost(piece, day)) + min(listed, out)
  claim now.surplus == before.surplus
  claim now.pieces.size == before.pieces.size and every at, was in before.pieces {
    now.pieces[at] == was
      or (is_out(was, day) and now.pieces[at] == Piece { ..was, fate: :lost(day) })
  }

  // It takes no other piece while one is overdue, and uses up no recent notice while one is in use.
  claim every at, was in before.pieces {
    if now.pieces[at] != was and not is_overdue(was, day) {
      every piece in now.pieces {
        not (is_out(piece, day) and is_overdue(piece, day))
          and (was.notice_on is none or not is_in_use(piece, day))
      }
    }
  }

  spec first = pieces.mark_first(before.pieces, :lose_missing, day, listed)
  spec not_overdue = pieces.short(before.pieces, :lose_missing, day, listed)
  spec second = pieces.mark_first(first, :lose_in_use, day, not_overdue)
  spec not_in_use = pieces.short(first, :lose_in_use, day, not_overdue)
  pieces.mark_each(before.pieces, :lose_missing, day, listed)
  pieces.mark_each(first, :lose_in_use, day, not_overdue)
  pieces.mark_each(second, :lose_any, day, not_in_use)
  pieces.mark_moves(before.pieces, :lose_missing, day, listed)
  pieces.mark_moves(first, :lose_in_use, day, not_overdue)
  pieces.mark_moves(second, :lose_any, day, not_in_use)
}

// ## What's due as lost

// A piece is only listed if it's overdue, and none that's overdue is left off.
pub proof fn only_the_missing_are_due(all: [Piece], today: Day) {
  spec due = pieces.due_as_lost(all, today)

  claim every piece in due { is_overdue(piece, today) }
  claim due.size == all.count(piece => is_overdue(piece, today))
}

// Writing off the number that's listed loses just the overdue pieces.
pub proof fn writing_off_loses_what_is_due(before: Ledger, listed: Pieces, today: Day) {
  require listed == pieces.due_as_lost(before.pieces, today).size
  require every piece in before.pieces { piece.delivery.day <= today }

  claim after(before, :written_off(listed), today).pieces == before.pieces.map(piece => {
    if is_overdue(piece, today) { Piece { ..piece, fate: :lost(today) } } else { piece }
  })

  prove listed == pieces.fitting(before.pieces, :lose_missing, today)

  spec first = pieces.mark_first(before.pieces, :lose_missing, today, listed)
  pieces.mark_each(before.pieces, :lose_missing, today, listed)
  pieces.mark_nothing(first, :lose_in_use, today, 0)
  pieces.mark_nothing(first, :lose_any, today, 0)
}

// ## Notices

// A notice gives its date to as many pieces as it lists, or to all that are in use if that's fewer.
pub proof fn notice_reaches_its_pieces(before: Ledger, listed: Pieces, day: Day) {
  spec now = after(before, :notice(listed), day)
  spec reached = min(listed, before.pieces.count(piece => is_in_use(piece, day)))

  claim now.pieces.count(piece => piece.notice_on == day)
    == before.pieces.count(piece => piece.notice_on == day) + reached
  claim now.surplus == before.surplus
  claim now.pieces.size == before.pieces.size and every at, was in before.pieces {
    now.pieces[at] == was
      or (is_in_use(was, day) and now.pieces[at] == Piece { ..was, notice_on: day })
  }

  pieces.mark_each(before.pieces, :notice, day, listed)
  notice_counts(before.pieces, day, listed)
}

// No ticket that's later in the history changes a piece's delivery, or anything about one that has
// come back. Only a cancellation changes its notice, and only while it's out.
pub proof fn record_lasts(before: Ledger, later: [Event]) {
  claim lasts(
    before.pieces,
    after_all(before, later).pieces,
    later.any(event => event.change is :cancelled(_)),
  )

  if later.last() is some(last) {
    record_lasts(before, later[..later.size - 1])
    lasts_one_ticket(after_all(before, later[..later.size - 1]), last.change, last.day)
  }
}

pub spec fn lasts(before: [Piece], now: [Piece], has_cancellation: Bool) -> Bool {
  now.size == before.size and every at, was in before {
    now[at].delivery == was.delivery
      and (was.notice_on is none
        or now[at].notice_on == was.notice_on
        or (has_cancellation and was.fate is :out))
      and (was.fate is :out or now[at].fate is not :out)
      and (was.fate is not :returned(_) or now[at] == was)
  }
}

// Unless a pickup clears the site, no piece without notice is counted as back while one with notice
// is out or billed as lost.
pub proof fn no_notice_is_passed_over(
  deliveries: [Delivery],
  earlier: [Event],
  counted: Pieces,
  day: Day,
) {
  require is_by_age(deliveries), is_by_day(earlier, day)

  spec before = after_all(pieces.delivered(deliveries), earlier)
  spec now = after(before, :returned(counted, false), day)
  claim every at, was in before.pieces {
    if was.notice_on is none and now.pieces[at] != was {
      every piece in now.pieces { piece.notice_on is none or piece.fate is :returned(_) }
    }
  }

  spec between = pieces.take_noticed(before, counted, day)
  spec rest = pieces.not_noticed(before, counted, day)
  always_queued(deliveries, earlier, day)
  takes_noticed(before, counted, day)
  takes_back(between, rest, day)
  if rest > 0 {
    prove noticed_out(between.pieces, day) == 0 and noticed_lost(between.pieces, day) == 0
    prove every piece in between.pieces { piece.notice_on is none or piece.delivery.day <= day }
    prove every piece in between.pieces { piece.notice_on is none or piece.fate is :returned(_) }
  }
}

// Of the pieces that are out, those under notice come back first, and the earliest notice first.
pub proof fn noticed_come_back_first(
  deliveries: [Delivery],
  earlier: [Event],
  counted: Pieces,
  clears_site: Bool,
  day: Day,
) {
  require is_by_age(deliveries), is_by_day(earlier, day)

  spec before = after_all(pieces.delivered(deliveries), earlier)
  spec now = after(before, :returned(counted, clears_site), day)
  claim every left in now.pieces {
    every at, was in before.pieces {
      if left.fate is :out
          and left.notice_on is some(given)
          and was.fate is :out
          and now.pieces[at].fate is not :out {
        was.notice_on is some(its_own) and its_own <= given
      }
    }
  }

  always_queued(deliveries, earlier, day)
  count_returns_its_pieces(before, counted, clears_site, day)
  pieces.stays_queued(before, :returned(counted, clears_site), day)
}

pub spec fn is_by_age(deliveries: [Delivery]) -> Bool {
  every i in 0..deliveries.size {
    every j in i..deliveries.size { deliveries[i].day <= deliveries[j].day }
  }
}

pub spec fn is_by_day(events: [Event], until: Day) -> Bool {
  every i in 0..events.size {
    every j in i..events.size { events[i].day <= events[j].day <= until }
  }
}

// Rule 3, from a notice to the end of the history. If N pieces are under notice once it's given,
// the next N that come back stop their rent by its date. Each later write-off or cancellation may
// use up as many of the N as it lists.
pub proof fn notice_is_honored(deliveries: [Delivery], events: [Event], at: Size, listed: Pieces) {
  require at < events.size

  spec history = stock.by_turn(events)
  spec (day, later) = (history[at].day, history[at + 1..])
  spec before = after_all(pieces.delivered(stock.by_age(deliveries)), history[..at])
  spec reached = min(listed, before.pieces.count(piece => is_in_use(piece, day)))
  spec promised = waiting(before.pieces, day) + reached - later.sum(event => used_up(event.change))
  spec came_back = later.sum(event => stock.counted(event.change))

  claim if history[at].change == :notice(listed) {
    spared(stock.ledger_of(stock.replay(deliveries, events)).pieces, day)
      >= spared(before.pieces, day) + min(promised, came_back)
  }

  if history[at].change == :notice(listed) {
    notice_adds_waiting(before.pieces, day, listed)
    spares_in_the_end(stock.by_age(deliveries), history, at, history.size)
  }
}

// How many pieces were under notice by `day`, and are still out or have come back. `time_out` is
// proved to charge the second kind for no day from then on.
pub spec fn waiting(all: [Piece], day: Day) -> Int {
  all.count(piece => is_out(piece, day) and had_notice(piece, day))
}

pub spec fn spared(all: [Piece], day: Day) -> Int {
  all.count(piece => piece.fate is :returned(_) and had_notice(piece, day))
}

pub spec fn had_notice(piece: Piece, day: Day) -> Bool {
  piece.notice_on is some(given) and given <= day
}

pub spec fn used_up(change: Change) -> Int {
  if change is :written_off(count) | :cancelled(count) { count } else { 0 }
}

// ## Cancelled notices

// A cancellation frees just as many pieces as it lists, or all that are out and under notice if
// that's fewer. They keep no trace of the notice, and nothing else changes.
pub proof fn cancelling_frees_its_pieces(before: Ledger, listed: Pieces, day: Day) {
  spec now = after(before, :cancelled(listed), day)

  claim pieces.under_notice(now.pieces) == max(pieces.under_notice(before.pieces) - listed, 0)
  claim now.surplus == before.surplus
  claim now.pieces.size == before.pieces.size and every at, was in before.pieces {
    now.pieces[at] == was
      or (was.fate is :out and now.pieces[at] == Piece { ..was, notice_on: none })
  }

  pieces.cancel_moves(before.pieces, listed)
  pieces.cancel_each(before.pieces, listed)
}

// No piece loses its notice while another is left out under a later one, or from a newer delivery.
pub proof fn latest_notice_is_cancelled_first(
  deliveries: [Delivery],
  earlier: [Event],
  listed: Pieces,
  day: Day,
) {
  require is_by_age(deliveries), is_by_day(earlier, day)

  spec before = after_all(pieces.delivered(deliveries), earlier)
  spec now = after(before, :cancelled(listed), day)
  claim every kept in now.pieces {
    every at, was in before.pieces {
      if kept.fate is :out and kept.notice_on is some(standing) and now.pieces[at] != was {
        was.notice_on is some(cancelled)
          and standing <= cancelled
          and kept.delivery.day <= was.delivery.day
      }
    }
  }

  always_queued(deliveries, earlier, day)
  pieces.cancel_each(before.pieces, listed)
}

// If the next ticket cancels all that a notice covered, it's as if neither had been entered.
pub proof fn cancelling_undoes_a_notice(
  deliveries: [Delivery],
  earlier: [Event],
  listed: Pieces,
  given: Day,
  cancelled: Day,
) {
  require is_by_age(deliveries), is_by_day(earlier, given)

  spec before = after_all(pieces.delivered(deliveries), earlier)
  claim if listed <= before.pieces.count(piece => is_in_use(piece, given)) {
    after(after(before, :notice(listed), given), :cancelled(listed), cancelled) == before
  }

  always_queued(deliveries, earlier, given)
  cancel_undoes_mark(before.pieces, given, listed)
}
