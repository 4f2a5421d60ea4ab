// Matches what happens on a site to the deliveries of one part. The stock is always worked out
// afresh from the history, so a ticket that's entered late or voided needs no repair.
import ./batch { Batch, Delivery, Lot, Mark, Pieces }
import ./calendar { Day }
import ./money { Money }
import ./pieces { Ledger, cancel_last, in_batches, in_lots, mark_first, short }

pub type Change =
  | notice(Pieces)
  | cancelled(Pieces)
  | returned(count: Pieces, clears_site: Bool)
  | written_off(Pieces)
  | cleared

// `turn` puts one day's events in order.
pub data Event { day: Day, turn: Int, change: Change }

// The pieces that one notice covered, whatever became of them afterward.
pub data Cover { day: Day, pieces: Int }

pub type Stock {
  pub readonly batches: List<Batch>,  // Oldest first.
  pub readonly surplus: Int = 0,      // Pieces that came back, and that no delivery accounts for.
  pub readonly notices: List<Cover> = [],
  last_cleared_on: Day? = none,

  // At most this many pieces have had notice and aren't back. If it's 0, a count needn't look.
  max_noticed: Int = 0,
}
  claim is_oldest_first(@batches)
  claim pieces.count_noticed(in_batches(@batches)) <= @max_noticed

  // No piece is counted as returned while one from an older delivery is still out.
  claim pieces.oldest_went_first(in_batches(@batches))

pub spec fn is_oldest_first(batches: [Batch]) -> Bool {
  every i in 0..batches.size {
    every j in i..batches.size { batches[i].delivery.day <= batches[j].delivery.day }
  }
}

spec fn all_returned(batches: [Batch]) -> Int { batches.sum(each => batch.returned_in(each.lots)) }

pub spec fn counted(change: Change) -> Int {
  if change is :returned(count, _) { count } else { 0 }
}

pub spec fn ledger_of(stock: Stock) -> Ledger {
  Ledger { pieces: in_batches(stock.batches), surplus: stock.surplus }
}

pub fn replay(deliveries: [Delivery], events: [Event]) -> Stock {
  // Each piece has the history that the rules in pieces.stet give it.
  claim ledger_of(result) == pieces.after_all(pieces.delivered(by_age(deliveries)), by_turn(events))
  claim is_permutation(result.batches.map(each => each.delivery), deliveries)

  // Every piece that the yard counted is matched or reported as surplus, and no other is returned.
  claim all_returned(result.batches) + result.surplus == events.sum(event => counted(event.change))

  oldest_first = by_age(deliveries)
  batches = oldest_first.map(delivery => Batch(delivery))
  proof pieces.new_batches(batches, oldest_first)
  proof pieces.starts_in_use(oldest_first)
  var stock = Stock { batches }
  in_order = by_turn(events)
  for at, event in in_order {
    invariant ledger_of(stock) == pieces.after_all(pieces.delivered(oldest_first), in_order[..at])
    invariant all_returned(stock.batches) + stock.surplus
      == in_order[..at].sum(each => counted(each.change))
    invariant stock.batches.map(each => each.delivery) == oldest_first
    invariant if at < in_order.size {
      pieces.is_queued(in_batches(stock.batches), in_order[at].day)
    }

    stock.apply(event.change, event.day)
  }

  stock
}

pub fn by_age(deliveries: [Delivery]) -> List<Delivery> {
  claim is_permutation(result, deliveries)
  claim every i in 0..result.size {
    every j in i..result.size {
      (result[i].day, result[i].batch_id) <= (result[j].day, result[j].batch_id)
    }
  }

  deliveries.sorted_by(delivery => (delivery.day, delivery.batch_id))
}

pub fn by_turn(events: [Event]) -> List<Event> {
  claim is_permutation(result, events)
  claim every i in 0..result.size {
    every j in i..result.size {
      (result[i].day, result[i].turn) <= (result[j].day, result[j].turn)
    }
  }

  events.sorted_by(event => (event.day, event.turn))
}

fn Stock.apply(edit self, change: Change, day: Day) {
  proved require pieces.is_queued(in_batches(@batches), day)

  claim pieces.is_queued(in_batches(@batches), day)
  claim ledger_of(self) == pieces.after(ledger_of(old self), change, day)
  claim @batches.map(each => each.delivery) == (old @batches).map(each => each.delivery)
  claim all_returned(@batches) + @surplus
    == all_returned(old @batches) + old @surplus + counted(change)

  proof pieces.stays_queued(ledger_of(self), change, day)
  proof pieces.none_noticed(in_batches(@batches), day, counted(change))
  match change {
    :notice(count) => {
      covered = count - mark_oldest(edit @batches, :notice, day, count)
      @notices.push(Cover { day, pieces: covered })
      @max_noticed += covered
    }
    :cancelled(count) => cancel_newest(edit @batches, count)
    :returned(count, clears_site) => {
      var left: Size = count

      // Pieces with no notice are taken to be still in use, unless the site is being cleared.
      if not clears_site and @max_noticed > 0 {
        left = mark_oldest(edit @batches, :pick_up_noticed, day, left)
        left = mark_oldest(edit @batches, :find_noticed, day, left)
        @max_noticed -= count - left
      }

      left = mark_oldest(edit @batches, :pick_up, day, left)
      @surplus += mark_oldest(edit @batches, :find, day, left)
    }
    // A recent notice is kept for the pieces that do come back, if there are others to take.
    :written_off(count) => {
      not_missing = mark_oldest(edit @batches, :lose_missing, day, count)
      under_notice = mark_oldest(edit @batches, :lose_in_use, day, not_missing)
      _ = mark_oldest(edit @batches, :lose_any, day, under_notice)
    }
    :cleared => {
      leave_behind(edit @batches, day)
      @last_cleared_on = day
    }
  }
}

// A load that came on the same day may have come after the pickup.
fn leave_behind(edit batches: List<Batch>, day: Day) {
  claim in_batches(batches) == in_batches(old batches).map(piece => pieces.left_behind(piece, day))
  claim all_returned(batches) == all_returned(old batches)
  claim same_deliveries(old batches, batches)

  for edit each in batches {
    proof pieces.clear_batch(each.delivery, each.lots, day)
    if each.delivery.day < day { _ = each.mark(:leave_behind, day, each.delivery.pieces) }
  }

  proof pieces.clear_batches(old batches, batches, day)
}

// Marks the oldest `wanted` pieces that had come by `day` and can take the mark. Returns how many
// it was short.
fn mark_oldest(edit batches: List<Batch>, mark: Mark, day: Day, wanted: Size) -> Size {
  proved require is_oldest_first(batches)

  claim in_batches(batches) == mark_first(in_batches(old batches), mark, day, wanted)
  claim result == short(in_batches(old batches), mark, day, wanted)
  claim all_returned(batches)
    == all_returned(old batches) + batch.brought_back(mark, wanted - result)
  claim same_deliveries(old batches, batches)
  claim pieces.count_noticed(in_batches(batches))
    <= pieces.count_noticed(in_batches(old batches)) + pieces.noticed_gain(mark, wanted - result)

  proof pieces.mark_moves_noticed(in_batches(batches), mark, day, wanted)
  var left = wanted
  for at in 0..batches.size {
    invariant batches.size == (old batches).size and batches[at..] == (old batches)[at..]
    invariant in_batches(batches[..at])
      == mark_first(in_batches((old batches)[..at]), mark, day, wanted)
    invariant left == short(in_batches((old batches)[..at]), mark, day, wanted)

    if left == 0 or batches[at].delivery.day > day {
      proof pieces.stop_at(old batches, at, mark, day, wanted)
      prove in_batches(batches) == in_batches(batches[..at]) + in_batches(batches[at..])
      break
    }

    spec next = in_lots(batches[at].delivery, batches[at].lots)
    proof pieces.mark_joined(in_batches((old batches)[..at]), next, mark, day, wanted)
    left = batches[at].mark(mark, day, left)
  }

  left
}

// Notices cover the oldest pieces first, so the newest that are under notice have the latest one.
fn cancel_newest(edit batches: List<Batch>, wanted: Size) {
  claim in_batches(batches) == cancel_last(in_batches(old batches), wanted)
  claim all_returned(batches) == all_returned(old batches)
  claim same_deliveries(old batches, batches)
  claim pieces.count_noticed(in_batches(batches)) <= pieces.count_noticed(in_batches(old batches))

  spec was = batches
  proof pieces.cancel_moves(in_batches(was), wanted)
  var left = wanted
  for at in reverse 0..batches.size {
    invariant same_deliveries(was, batches) and batches[..at] == was[..at]
    invariant in_batches(batches[at..]) == cancel_last(in_batches(was[at..]), wanted)
    invariant left == max(wanted - pieces.under_notice(in_batches(was[at..])), 0)

    spec done = in_batches(was[at + 1..])
    if left == 0 {
      proof pieces.cancel_joined(in_batches(was[..at + 1]), done, wanted)
      break
    }

    spec next = in_lots(was[at].delivery, was[at].lots)
    prove in_batches(was[at..]) == next + done
    proof pieces.cancel_joined(next, done, wanted)
    left = batches[at].cancel_notice(left)
  }
}

spec fn same_deliveries(before: [Batch], after: [Batch]) -> Bool {
  before.size == after.size and every i in 0..after.size { after[i].delivery == before[i].delivery }
}

pub fn Stock.pieces_where(self, matches: fn(Lot) -> Bool) -> Int {
  @batches.sum(each => each.pieces_where(matches))
}

pub fn Stock.under_notice(self) -> Int { @pieces_where(lot => lot.is_under_notice()) }

// `since` is the earliest of the pieces' notices.
pub data Waiting { pieces: Int, since: Day }

// What a driver should come for, if anything.
pub fn Stock.to_collect(self) -> Waiting? {
  lots = @batches.flat_map(each => each.lots.filter(lot => @is_to_collect(lot)))
  since = try lots.filter_map(lot => lot.notice_on).min()
  Waiting { pieces: lots.sum(lot => lot.pieces), since }
}

// A driver has already looked for what a clearing left behind, so it takes a new notice to send
// another.
fn Stock.is_to_collect(self, lot: Lot) -> Bool {
  notice = lot.notice_on else return false
  was_looked_for = lot.was_left_behind and @last_cleared_on is some(cleared) and notice <= cleared
  lot.fate is :out and not was_looked_for
}

pub data Tally { delivered: Int, returned: Int, lost: Int, out: Int }

pub fn Stock.tally(self) -> Tally {
  claim result.delivered == @batches.sum(each => each.delivery.pieces)
  claim result.returned == all_returned(@batches)
  claim result.out == pieces.count_out(in_batches(@batches))
  claim result.delivered == result.returned + result.lost + result.out

  var tally = Tally { delivered: 0, returned: 0, lost: 0, out: 0 }
  for at, each in @batches {
    invariant tally.out == pieces.count_out(in_batches(@batches[..at]))

    proof pieces.out_in_lots(each.delivery, each.lots)
    tally.delivered += each.delivery.pieces
    tally.returned += each.returned()
    tally.lost += each.lost()
    tally.out += each.out()
  }

  tally
}

pub data Loss { pieces: Int = 0, value: Money = 0 }

// What should be billed as lost.
pub fn Stock.due_as_lost(self, today: Day) -> Loss {
  claim is_loss_of(result, pieces.due_as_lost(in_batches(@batches), today))

  var loss = Loss {}
  spec var seen: [pieces.Piece] = []
  for batch_at, each in @batches {
    invariant seen == in_batches(@batches[..batch_at])

    for lot_at, lot in each.lots {
      invariant seen
        == in_batches(@batches[..batch_at]) + in_lots(each.delivery, each.lots[..lot_at])
      invariant is_loss_of(loss, pieces.due_as_lost(seen, today))

      spec piece = pieces.piece_of(each.delivery, lot)
      proof pieces.due_with_copies(seen, piece, lot.pieces, today)
      spec seen = seen + pieces.copies(piece, lot.pieces)

      if lot.is_missing(today) {
        loss.pieces += lot.pieces
        loss.value += each.delivery.prices.replacement * lot.pieces
      }
    }
  }

  loss
}

spec fn is_loss_of(loss: Loss, due: [pieces.Piece]) -> Bool {
  loss.pieces == due.size and loss.value.units == pieces.replacement(due)
}
