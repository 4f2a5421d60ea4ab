// Matches what happens on a site to the deliveries of one part. The stock is always worked out
// afresh from the history, so a ticket that's entered late or voided needs no repair.
import ./batch { Batch, Delivery, Lot, Mark, Pieces, has_out, has_returned }
import ./calendar { Day }
import ./money { Money }

pub type Change = notice(Pieces) | returned(Pieces) | written_off(Pieces) | cleared

// `turn` puts one day's events in order.
pub data Event { day: Day, turn: Int, change: Change }

pub type Stock {
  pub readonly batches: List<Batch>,  // Oldest first.
  pub readonly surplus: Int = 0,      // Pieces that came back, and that no delivery accounts for.
}
  claim is_oldest_first(@batches)

  // No piece is counted as returned while one from an older delivery is still out.
  claim every i in 0..@batches.size {
    every j in i + 1..@batches.size {
      not (has_out(@batches[i].lots) and has_returned(@batches[j].lots))
    }
  }

spec fn is_oldest_first(batches: [Batch]) -> Bool {
  every i in 0..batches.size {
    every j in i..batches.size { batches[i].delivery.day <= batches[j].delivery.day }
  }
}

spec fn all_returned(batches: [Batch]) -> Int { batches.sum(each => batch.returned_in(each.lots)) }

spec fn counted(change: Change) -> Int {
  if change is :returned(pieces) { pieces } else { 0 }
}

pub fn replay(deliveries: [Delivery], events: [Event]) -> Stock {
  claim is_permutation(result.batches.map(each => each.delivery), deliveries)

  // Every piece that the yard counted is matched or reported as surplus, and no other is returned.
  claim all_returned(result.batches) + result.surplus == events.sum(event => counted(event.change))

  oldest_first = deliveries.sorted_by(delivery => (delivery.day, delivery.batch_id))
  var stock = Stock { batches: oldest_first.map(delivery => Batch(delivery)) }
  in_order = events.sorted_by(event => (event.day, event.turn))
  for at, event in in_order {
    invariant all_returned(stock.batches) + stock.surplus
      == in_order[..at].sum(each => counted(each.change))
    invariant stock.batches.map(each => each.delivery) == oldest_first

    stock.apply(event.change, event.day)
  }

  stock
}

fn Stock.apply(edit self, change: Change, day: Day) {
  claim @batches.map(each => each.delivery) == (old @batches).map(each => each.delivery)
  claim all_returned(@batches) + @surplus
    == all_returned(old @batches) + old @surplus + counted(change)

  match change {
    :notice(pieces) => _ = mark_oldest(edit @batches, :notice, day, pieces)
    :returned(pieces) => {
      not_out = mark_oldest(edit @batches, :pick_up, day, pieces)
      if not_out > 0 { @surplus += mark_oldest(edit @batches, :find, day, not_out) }
    }
    // A recent notice is kept for the pieces that do come back, if there are others to take.
    :written_off(pieces) => {
      not_missing = mark_oldest(edit @batches, :lose_missing, day, pieces)
      under_notice = mark_oldest(edit @batches, :lose_in_use, day, not_missing)
      _ = mark_oldest(edit @batches, :lose_any, day, under_notice)
    }
    // A load that came on the same day may have come after the pickup.
    :cleared => for edit each in @batches {
      if each.delivery.day < day { _ = each.mark(:leave_behind, day, each.delivery.pieces) }
    }
  }
}

// Marks the oldest `wanted` pieces that had come by `day` and can take the mark. Returns how many
// it was short.
fn mark_oldest(edit batches: List<Batch>, mark: Mark, day: Day, wanted: Size) -> Size {
  claim all_returned(batches)
    == all_returned(old batches) + batch.brought_back(mark, wanted - result)
  claim only_marked(old batches, batches, mark, day)
  claim if mark is :pick_up { took_oldest(old batches, batches) }
  claim if mark is :pick_up and result > 0 {
    every j in 0..batches.size {
      if batches[j].delivery.day <= day and is_oldest_first(old batches) {
        not has_out(batches[j].lots)
      }
    }
  }

  var left = wanted
  for at in 0..batches.size {
    invariant if mark is :pick_up and left > 0 {
      every i in 0..at { not has_out(batches[i].lots) }
    }

    if left == 0 or batches[at].delivery.day > day { break }
    left = batches[at].mark(mark, day, left)
  }

  left
}

// Nothing goes out again, and only a pickup or a find returns anything.
spec fn only_marked(before: [Batch], after: [Batch], mark: Mark, day: Day) -> Bool {
  before.size == after.size and every i in 0..after.size {
    after[i].delivery == before[i].delivery
      and (has_out(before[i].lots) or not has_out(after[i].lots))
      and (has_returned(before[i].lots)
        or not has_returned(after[i].lots)
        or (mark is :pick_up | :find and after[i].delivery.day <= day))
  }
}

// A batch gets its first return only once all older ones have nothing out.
spec fn took_oldest(before: [Batch], after: [Batch]) -> Bool {
  before.size == after.size and every j in 0..after.size {
    if has_returned(after[j].lots) and not has_returned(before[j].lots) {
      every i in 0..j { not has_out(after[i].lots) }
    }
  }
}

pub fn Stock.pieces_where(self, is_counted: fn(Lot) -> Bool) -> Int {
  @batches.sum(each => each.pieces_where(is_counted))
}

pub data Tally { delivered: Int, returned: Int, lost: Int, out: Int }

pub fn Stock.tally(self) -> Tally {
  claim result.delivered == @batches.sum(each => each.delivery.pieces)
  claim result.returned == all_returned(@batches)
  claim result.delivered == result.returned + result.lost + result.out

  var tally = Tally { delivered: 0, returned: 0, lost: 0, out: 0 }
  for at, each in @batches {
    invariant tally.delivered == @batches[..at].sum(earlier => earlier.delivery.pieces)
    invariant tally.returned == all_returned(@batches[..at])
    invariant tally.delivered == tally.returned + tally.lost + tally.out

    tally.delivered += each.delivery.pieces
    tally.returned += each.returned()
    tally.lost += each.lost()
    tally.out += each.out()
  }

  tally
}

pub data Loss { pieces: Int = 0, value: Money = 0 }

// What should be billed as lost. The `uncounted` pieces that are waiting at the yard will be
// matched to the oldest that are out, so those are left out.
pub fn Stock.due_as_lost(self, today: Day, uncounted: Int) -> Loss {
  var loss = Loss {}, at_yard = uncounted
  for each in @batches {
    for lot in each.lots {
      if lot.fate is not :out { continue }
      collected = min(at_yard, lot.pieces)
      at_yard -= collected
      if lot.is_missing(today) {
        loss.pieces += lot.pieces - collected
        loss.value += each.delivery.prices.replacement * (lot.pieces - collected)
      }
    }
  }

  loss
}
