// What a contractor can count on. `replay` is proved to follow the rules in pieces.stet, and these
// prove that those rules do no harm. Nothing calls them.
import ./calendar { Day }
import ./batch { Pieces }
import ./pieces { Ledger, Piece, after, is_in_use, is_lost, is_out, is_overdue }

// A count takes as many pieces off the site as it can, with the pickup's date.
pub proof fn count_returns_its_pieces(before: Ledger, counted: Pieces, day: Day) {
  spec now = after(before, :returned(counted), day)
  spec out = before.pieces.count(piece => is_out(piece, day))
  spec lost = before.pieces.count(piece => is_lost(piece, day))

  claim now.pieces.count(piece => is_out(piece, day)) == max(out - counted, 0)
  claim now.pieces.count(piece => is_lost(piece, day)) == max(lost - max(counted - out, 0), 0)

  // So nothing is surplus while a piece is out, or is billed as lost.
  claim now.surplus == before.surplus + max(counted - out - lost, 0)

  claim now.pieces.size == before.pieces.size and every at, was in before.pieces {
    now.pieces[at] == was
      or (is_out(was, day) and now.pieces[at] == Piece { ..was, fate: :returned(day) })
      or (was.fate is :lost(since) and now.pieces[at] == Piece { ..was, fate: :returned(since) })
  }

  spec picked_up = pieces.mark_first(before.pieces, :pick_up, day, counted)
  spec not_out = pieces.short(before.pieces, :pick_up, day, counted)
  pieces.mark_each(before.pieces, :pick_up, day, counted)
  pieces.mark_each(picked_up, :find, day, not_out)
  pieces.mark_moves(before.pieces, :pick_up, day, counted)
  pieces.mark_moves(picked_up, :find, day, not_out)
}

// A write-off loses just as many pieces as it lists, or all that are out if that's fewer.
pub proof fn write_off_loses_its_pieces(before: Ledger, listed: Pieces, day: Day) {
  spec now = after(before, :written_off(listed), day)
  spec out = before.pieces.count(piece => is_out(piece, day))

  claim now.pieces.count(piece => is_lost(piece, day))
    == before.pieces.count(piece => is_lost(piece, day)) + min(listed, out)
  claim now.surplus == before.surplus
  claim now.pieces.size == before.pieces.size and every at, was in before.pieces {
    now.pieces[at] == was
      or (is_out(was, day) and now.pieces[at] == Piece { ..was, fate: :lost(day) })
  }

  // It takes no other piece while one is overdue, and uses up no recent notice while one is in use.
  claim every at, was in before.pieces {
    if now.pieces[at] != was and not is_overdue(was, day) {
      every piece in now.pieces {
        not (is_out(piece, day) and is_overdue(piece, day))
          and (was.notice_on is none or not is_in_use(piece, day))
      }
    }
  }

  spec first = pieces.mark_first(before.pieces, :lose_missing, day, listed)
  spec not_overdue = pieces.short(before.pieces, :lose_missing, day, listed)
  spec second = pieces.mark_first(first, :lose_in_use, day, not_overdue)
  spec not_in_use = pieces.short(first, :lose_in_use, day, not_overdue)
  pieces.mark_each(before.pieces, :lose_missing, day, listed)
  pieces.mark_each(first, :lose_in_use, day, not_overdue)
  pieces.mark_each(second, :lose_any, day, not_in_use)
  pieces.mark_moves(before.pieces, :lose_missing, day, listed)
  pieces.mark_moves(first, :lose_in_use, day, not_overdue)
  pieces.mark_moves(second, :lose_any, day, not_in_use)
}
