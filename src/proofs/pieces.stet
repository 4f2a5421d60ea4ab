// Lemmas that take the code's lots and batches to single pieces.
part of pieces

pub proof fn mark_joined(front: [Piece], back: [Piece], mark: Mark, day: Day, wanted: Int) {
  claim mark_first(front + back, mark, day, wanted)
    == mark_first(front, mark, day, wanted)
      + mark_first(back, mark, day, short(front, mark, day, wanted))

  if back.size > 0 {
    mark_joined(front, back[..back.size - 1], mark, day, wanted)
    prove (front + back)[..front.size + back.size - 1] == front + back[..back.size - 1]
  }
}

pub proof fn mark_nothing(pieces: [Piece], mark: Mark, day: Day, wanted: Int) {
  require wanted == 0 or fitting(pieces, mark, day) == 0

  claim mark_first(pieces, mark, day, wanted) == pieces
}

pub proof fn mark_copies(piece: Piece, count: Int, mark: Mark, day: Day, wanted: Int) {
  require count >= 0, wanted >= 0

  spec taken = if fits(piece, mark, day) { min(wanted, count) } else { 0 }
  claim fitting(copies(piece, count), mark, day) == if fits(piece, mark, day) { count } else { 0 }
  claim mark_first(copies(piece, count), mark, day, wanted)
    == copies(marked(piece, mark, day), taken) + copies(piece, count - taken)

  if count > 0 {
    mark_copies(piece, count - 1, mark, day, wanted)
    prove copies(piece, count)[..count - 1] == copies(piece, count - 1)
  }
}
