// A batch is the pieces of one part that came in one delivery. As they're given notice on, returned
// and lost in dribs and drabs, it splits into lots, whose pieces all have the same history.
import ./calendar { Day }
import ./money { Prices }
import ./pieces { cancel_last, in_lots, mark_first, short, under_notice }

pub type Pieces = Int where 1 <= it <= 1_000_000

pub data Delivery { batch_id: Int, day: Day, pieces: Pieces, prices: Prices }

// The day is when the pieces were picked up or written off, whichever came first.
pub type Fate = out | returned(Day) | lost(Day)

pub data Lot {
  pieces: Pieces,
  fate: Fate = :out,
  notice_on: Day? = none,
  was_left_behind: Bool = false,  // It was still out when a pickup cleared the site.
}

pub fn Lot.is_under_notice(self) -> Bool { @fate is :out and @notice_on is not none }

const days_to_come_back = 28

// Whether the lot should have come back by now, and so should be billed as lost.
pub fn Lot.is_missing(self, day: Day) -> Bool {
  is_overdue = @notice_on is some(notice) and day >= notice + days_to_come_back
  @fate is :out and (is_overdue or @was_left_behind)
}

// Something that happens to pieces.
pub type Mark =
  | notice
  | pick_up_noticed
  | find_noticed
  | pick_up
  | find
  | leave_behind
  | lose_missing
  | lose_in_use
  | lose_any

pub fn Lot.can_take(self, mark: Mark, day: Day) -> Bool {
  match mark {
    :pick_up | :leave_behind | :lose_any => @fate is :out
    :notice | :lose_in_use => @fate is :out and @notice_on is none
    :lose_missing => @is_missing(day)
    :find => @fate is :lost(_)
    :pick_up_noticed => @is_under_notice()
    :find_noticed => @fate is :lost(_) and @notice_on is not none
  }
}

fn Lot.marked(self, mark: Mark, day: Day) -> Lot {
  match mark {
    :notice => Lot { ..self, notice_on: day }
    :leave_behind => Lot { ..self, was_left_behind: true }
    :pick_up_noticed | :find_noticed | :pick_up | :find => Lot {
      ..self,
      fate: :returned(if @fate is :lost(written_off) { written_off } else { day }),
    }
    :lose_missing | :lose_in_use | :lose_any => Lot { ..self, fate: :lost(day) }
  }
}

pub type Batch { pub readonly delivery: Delivery, pub readonly lots: List<Lot> }
  // Every piece that was delivered is in exactly one lot.
  claim @lots.sum(lot => lot.pieces) == @delivery.pieces

pub fn Batch.new(delivery: Delivery) -> Batch {
  Batch { delivery, lots: [Lot { pieces: delivery.pieces }] }
}

pub fn Batch.pieces_where(self, matches: fn(Lot) -> Bool) -> Int {
  @lots.sum(lot => if matches(lot) { lot.pieces } else { 0 })
}

pub fn Batch.out(self) -> Int { @pieces_where(lot => lot.fate is :out) }
pub fn Batch.returned(self) -> Int { @pieces_where(lot => lot.fate is :returned(_)) }
pub fn Batch.lost(self) -> Int { @pieces_where(lot => lot.fate is :lost(_)) }

// How many pieces were out at the end of that day.
pub fn Batch.out_after(self, day: Day) -> Int {
  if @delivery.day > day { return 0 }
  @pieces_where(lot => match lot.fate {
    :out => true
    :returned(went) | :lost(went) => went > day
  })
}

pub proof fn every_piece_is_accounted_for(batch: Batch) {
  claim batch.delivery.pieces == batch.returned() + batch.lost() + batch.out()
}

pub spec fn returned_in(lots: [Lot]) -> Int {
  lots.sum(lot => if lot.fate is :returned(_) { lot.pieces } else { 0 })
}

pub spec fn brought_back(mark: Mark, marked: Int) -> Int {
  if mark is :pick_up_noticed | :find_noticed | :pick_up | :find { marked } else { 0 }
}

// Marks the first `wanted` pieces that can take the mark, and returns how many it was short.
pub fn Batch.mark(edit self, mark: Mark, day: Day, wanted: Size) -> Size {
  claim @delivery == old @delivery and result <= wanted
  claim if @delivery.day <= day {
    in_lots(@delivery, @lots) == mark_first(in_lots(@delivery, old @lots), mark, day, wanted)
      and result == short(in_lots(@delivery, old @lots), mark, day, wanted)
  }

  claim returned_in(@lots) == returned_in(old @lots) + brought_back(mark, wanted - result)

  first = @lots.find_where(lot => lot.can_take(mark, day)) else {
    proof pieces.none_can_take(@delivery, @lots, mark, day, wanted)
    return wanted
  }

  // A long history leaves many lots ahead of that one, so they aren't copied.
  spec was = @lots
  proof pieces.none_can_take(@delivery, was[..first], mark, day, wanted)
  rest = @lots.split_off(first)
  var left = wanted
  for at, lot in rest {
    invariant left <= wanted
    invariant if @delivery.day <= day {
      in_lots(@delivery, @lots)
          == mark_first(in_lots(@delivery, was[..first + at]), mark, day, wanted)
        and left == short(in_lots(@delivery, was[..first + at]), mark, day, wanted)
    }

    invariant @lots.sum(each => each.pieces) == was[..first + at].sum(each => each.pieces)
    invariant returned_in(@lots)
      == returned_in(was[..first + at]) + brought_back(mark, wanted - left)

    prove was[..first + at + 1] == was[..first + at] + [lot]
    spec piece = pieces.piece_of(@delivery, lot)
    proof pieces.mark_copies(piece, lot.pieces, mark, day, left)
    proof pieces.mark_joined(
      in_lots(@delivery, was[..first + at]),
      pieces.copies(piece, lot.pieces),
      mark,
      day,
      wanted,
    )
    taken = if lot.can_take(mark, day) { min(left, lot.pieces) } else { 0 }
    if taken > 0 { @lots.push(Lot { ..lot.marked(mark, day), pieces: taken }) }
    if taken < lot.pieces { @lots.push(Lot { ..lot, pieces: lot.pieces - taken }) }
    left -= taken
  }

  left
}

// Takes the notice off the last `wanted` pieces that are under one, and returns how many it was
// short.
pub fn Batch.cancel_notice(edit self, wanted: Size) -> Size {
  claim @delivery == old @delivery and returned_in(@lots) == returned_in(old @lots)
  claim in_lots(@delivery, @lots) == cancel_last(in_lots(@delivery, old @lots), wanted)
  claim result == max(wanted - under_notice(in_lots(@delivery, old @lots)), 0)

  spec was = @lots
  var left = wanted
  for at in reverse 0..@lots.size {
    invariant at <= @lots.size and @lots[..at] == was[..at]
    invariant in_lots(@delivery, @lots[at..]) == cancel_last(in_lots(@delivery, was[at..]), wanted)
    invariant left == max(wanted - under_notice(in_lots(@delivery, was[at..])), 0)

    spec done = in_lots(@delivery, was[at + 1..])
    if left == 0 {
      proof pieces.cancel_joined(in_lots(@delivery, was[..at + 1]), done, wanted)
      break
    }

    spec piece = pieces.piece_of(@delivery, was[at])
    prove in_lots(@delivery, was[at..]) == pieces.copies(piece, was[at].pieces) + done
    prove in_lots(@delivery, @lots[at..])
      == pieces.copies(piece, was[at].pieces) + in_lots(@delivery, @lots[at + 1..])
    proof pieces.cancel_copies(piece, was[at].pieces, left)
    proof pieces.cancel_joined(pieces.copies(piece, was[at].pieces), done, wanted)
    if @lots[at].is_under_notice() {
      taken = min(left, @lots[at].pieces)
      put_in_use(edit @lots, at, taken)
      left -= taken
    }
  }

  left
}

// Frees the last `count` pieces of a lot. They rejoin the next lot if it's just like them, so a
// cancelled notice doesn't leave the batch split.
fn put_in_use(edit lots: List<Lot>, at: Size, count: Pieces) {
  proved require at < lots.size and lots[at].fate is :out and count <= lots[at].pieces

  spec was = (old lots)[at]
  claim at <= lots.size and lots[..at] == (old lots)[..at]
  claim lots.sum(each => each.pieces) == (old lots).sum(each => each.pieces)
  claim returned_in(lots) == returned_in(old lots)
  claim every delivery: Delivery {
    piece = pieces.piece_of(delivery, was)
    in_lots(delivery, lots[at..])
      == pieces.copies(piece, was.pieces - count)
        + pieces.copies(pieces.in_use(piece), count)
        + in_lots(delivery, (old lots)[at + 1..])
  }

  lot = lots[at]
  freed = Lot { ..lot, pieces: count, notice_on: none }
  if lots.get(at + 1) is some(next) and Lot { ..next, pieces: count } == freed {
    lots[at + 1].pieces += count
    _ = lots.remove(at)
    prove every delivery: Delivery {
      in_lots(delivery, lots[at..])
        == in_lots(delivery, [freed]) + in_lots(delivery, (old lots)[at + 1..])
    } by {
      prove lots[at..] == [lots[at]] + (old lots)[at + 2..]
      prove (old lots)[at + 1..] == [(old lots)[at + 1]] + (old lots)[at + 2..]
      pieces.copies_add_up(pieces.piece_of(delivery, freed), count, (old lots)[at + 1].pieces)
    }
  } else {
    lots[at] = freed
    prove lots[at..] == [freed] + (old lots)[at + 1..]
  }

  if count < lot.pieces {
    spec rest = lots[at..]
    lots.insert(at, Lot { ..lot, pieces: lot.pieces - count })
    prove lots[at..] == [lots[at]] + rest
  }
}
