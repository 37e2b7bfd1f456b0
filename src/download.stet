// One member's download: the files that they've chosen, the pieces that they've verified, the parts
// that they have apart from their files, and the rules for changing these. Other modules can read
// them, but can't write their fields.
part rows, upgrade

import bitset { BitSet }
import bytes { Bytes }
import ./edition { Gap }
import ./layout { Layout, Span }
import ./part_set { PartSet }
import ./rejection { Rejection }

pub type Download {
  pub readonly ranking: List<Size> = [],  // The chosen files, with the most preferred first.
  pub readonly verified: BitSet = BitSet.new(),
  // The scraps of earlier selections that haven't been moved or discarded since.
  pub readonly set_apart: PartSet = PartSet.new(),
}

pub fn Download.new() -> Download { Download {} }

pub fn Download.has_verified(self, piece: Int) -> Bool { @verified.has(piece) }

pub spec fn Download.is_equivalent_to(self, layout: Layout, other: Download) -> Bool {
  identical(@ranking, other.ranking)
    and (every piece: Int { @has_verified(piece) == other.has_verified(piece) })
    and every piece: Size, file: Size {
      @is_apart(layout, piece, file) == other.is_apart(layout, piece, file)
    }
}

// ## Choosing files

pub fn Download.select(edit self, layout: Layout, ranking: [Size]) fails Rejection {
  claim succeeds
    == (ranking.all(file => file < layout.files.size) and Set.of(ranking).size == ranking.size)
  claim if succeeds { @ranking == ranking } else { identical(self, old self) }

  // Repeating a selection changes nothing, so a client that missed the reply gets the same plan.
  claim if ranking == old @ranking { identical(self, old self) }

  // A change of mind loses nothing. Only `discard` gives up a good piece.
  claim every piece: Int { @has_verified(piece) == old @has_verified(piece) }

  // What was apart stays apart, and only the new selection's scraps are added.
  claim every piece: Size, file: Size {
    @is_apart(layout, piece, file)
      == (old @is_apart(layout, piece, file) or @is_scrap(layout, piece, file))
  }

  if ranking.any(file => file >= layout.files.size) { fail Rejection.no_such_file }
  if Set.of(ranking).size != ranking.size { fail Rejection.repeated_file }
  if ranking == @ranking { return }
  scraps = PartSet.of(layout, @wanted_or_verified(layout), excepted: @ranking)
  @set_apart.add_all(scraps)
  @ranking = ranking
}

// A piece is wanted if it touches a chosen file.
pub spec fn Download.wants(self, layout: Layout, piece: Int) -> Bool {
  any file in @ranking { layout.touches(piece, file) }
}

// Whether a piece touches any of the `count` most preferred files.
pub spec fn Download.top_files_need(self, layout: Layout, count: Int, piece: Int) -> Bool {
  any rank in 0..@ranking.size { rank < count and layout.touches(piece, @ranking[rank]) }
}

pub fn Download.wanted_pieces(self, layout: Layout) -> BitSet {
  claim every piece: Int { result.has(piece) == @wants(layout, piece) }

  var wanted = BitSet.new()
  for rank, file in @ranking {
    invariant every piece: Int { wanted.has(piece) == @top_files_need(layout, rank, piece) }

    pieces = layout.pieces_of(file)
    _ = wanted.add_range(pieces.start, pieces.end)
  }

  wanted
}

// The only pieces that a plan has anything to say about.
pub fn Download.wanted_or_verified(self, layout: Layout) -> BitSet {
  claim every piece: Int {
    result.has(piece) == (@wants(layout, piece) or @has_verified(piece))
  }

  var pieces = @wanted_pieces(layout)
  pieces.add_all(@verified)
  pieces
}

pub fn Download.check_wanted(self, layout: Layout, piece: Size) fails Rejection {
  claim succeeds == @wants(layout, piece)

  if piece >= layout.piece_count() { fail Rejection.no_such_piece }
  if not @ranking.any(file => layout.pieces_of(file).has(piece)) { fail Rejection.not_wanted }
}

// ## Checking and discarding pieces

// Records whether the member's copy of a piece matched its digest. A piece that was verified
// earlier and doesn't match now has been damaged, and has to be fetched again.
pub fn Download.record_check(edit self, layout: Layout, piece: Size, matches: Bool)
    fails Rejection {
  claim succeeds == old @wants(layout, piece)
  claim if succeeds { @has_verified(piece) == matches } else { identical(self, old self) }
  claim every other: Int {
    other == piece or @has_verified(other) == old @has_verified(other)
  }

  claim identical(@ranking, old @ranking)
  claim every p: Size, file: Size { @is_apart(layout, p, file) == old @is_apart(layout, p, file) }

  @check_wanted(layout, piece)
  if matches { @verified.add(piece) } else { @verified.remove(piece) }
}

// Gives up all of these pieces, or none of them if any is wanted. It's safe to repeat.
pub fn Download.discard(edit self, layout: Layout, pieces: [Size]) fails Rejection {
  claim succeeds == every piece in pieces {
    piece < layout.piece_count() and not old @wants(layout, piece)
  }

  claim if fails { identical(self, old self) }
  claim if succeeds {
    every piece: Size {
      @has_verified(piece) == (old @has_verified(piece) and not pieces.has(piece))
    }
  }

  claim if succeeds {
    every piece: Size, file: Size {
      @is_apart(layout, piece, file)
        == (old @is_apart(layout, piece, file) and not pieces.has(piece))
    }
  }

  claim identical(@ranking, old @ranking)

  // Whatever is asked, no finished file becomes unfinished.
  claim every file: Size {
    if old @has_finished(layout, file) { @has_finished(layout, file) }
  }

  wanted = @wanted_pieces(layout)
  if pieces.any(piece => piece >= layout.piece_count()) { fail Rejection.no_such_piece }
  if pieces.any(piece => wanted.has(piece)) { fail Rejection.still_needed }
  discarded = BitSet.of(pieces)
  @verified.remove_all(discarded)
  @set_apart.remove_all(PartSet.of(layout, discarded))
}

// ## Parts that are apart from their files

// The plan has `await`, `keep` or `discard` for a scrap.
pub spec fn Download.is_scrap(self, layout: Layout, piece: Size, file: Size) -> Bool {
  layout.touches(piece, file)
    and not @ranking.has(file)
    and (@wants(layout, piece) or @has_verified(piece))
}

// A part is apart from the moment that it's a scrap, until it's moved or its piece is discarded.
// So a chosen file's part is apart only if an earlier selection set it apart.
pub spec fn Download.is_apart(self, layout: Layout, piece: Size, file: Size) -> Bool {
  @is_scrap(layout, piece, file) or @set_apart.has(layout, piece, file)
}

// The plan has `reuse` for such a part.
pub spec fn Download.is_to_move(self, layout: Layout, piece: Size, file: Size) -> Bool {
  @is_apart(layout, piece, file) and @ranking.has(file) and @has_verified(piece)
}

// A member's word that they've moved a part into its file.
pub data Move { piece: Size, file: Size }

pub spec fn names_part(moves: [Move], piece: Int, file: Int) -> Bool {
  any move in moves { move.piece == piece and move.file == file }
}

// Confirms the moves that the plan asks for, and ignores the rest. It's safe to repeat.
pub fn Download.confirm_moves(edit self, layout: Layout, moves: [Move]) fails Rejection {
  claim succeeds == every move in moves {
    move.piece < layout.piece_count() and move.file < layout.files.size
  }

  claim if fails { identical(self, old self) }
  claim if succeeds {
    every piece: Size, file: Size {
      @is_apart(layout, piece, file)
        == (old @is_apart(layout, piece, file)
          and not (names_part(moves, piece, file) and old @is_to_move(layout, piece, file)))
    }
  }

  claim identical(@ranking, old @ranking)
  claim identical(@verified, old @verified)

  if moves.any(move => move.piece >= layout.piece_count()) { fail Rejection.no_such_piece }
  if moves.any(move => move.file >= layout.files.size) { fail Rejection.no_such_file }
  chosen = BitSet.of(@ranking)
  for move in moves {
    if chosen.has(move.file) and @has_verified(move.piece) {
      @set_apart.remove(layout, move.piece, move.file)
    }
  }
}

// ## Files that a member already has

// Records that a chosen file is whole and in its place, if the member's copy matched its digest.
// That digest says nothing of a neighbor's bytes, so a shared piece is left as it was.
pub fn Download.record_whole_file(edit self, layout: Layout, file: Size, matches: Bool)
    fails Rejection {
  claim if file >= layout.files.size {
    fails Rejection.no_such_file
  } else if not (old @ranking).has(file) {
    fails Rejection.not_wanted
  } else if not matches {
    fails Rejection.mismatch
  } else {
    succeeds
  }

  claim if fails { identical(self, old self) }
  claim if succeeds {
    every piece: Int {
      @has_verified(piece) == (old @has_verified(piece) or layout.lies_within(piece, file))
    }
  }

  claim if succeeds {
    every piece: Size, other: Size {
      @is_apart(layout, piece, other) == (old @is_apart(layout, piece, other) and other != file)
    }
  }

  claim identical(@ranking, old @ranking)

  // Having one file is never taken for having a byte of another, chosen or not.
  claim every piece: Size, other: Size {
    if other != file and layout.touches(piece, other) {
      @has_verified(piece) == old @has_verified(piece)
    }
  }

  if file >= layout.files.size { fail Rejection.no_such_file }
  if not @ranking.has(file) { fail Rejection.not_wanted }
  if not matches { fail Rejection.mismatch }

  add_span(edit @verified, layout.pieces_within(file))
  @set_apart.remove_file(layout, file)
}

fn add_span(edit pieces: BitSet, span: Span) {
  claim every piece: Int {
    pieces.has(piece) == ((old pieces).has(piece) or span.has(piece))
  }

  _ = pieces.add_range(span.start, span.end)
}

// ## Finished files

// A file is finished if it's chosen, every piece that touches it has been verified, and none of its
// parts is apart.
pub spec fn Download.has_finished(self, layout: Layout, file: Size) -> Bool {
  @ranking.has(file) and every piece: Size {
    if layout.touches(piece, file) { @has_verified(piece) and not @is_apart(layout, piece, file) }
  }
}

pub data FileStatus { file: Size, pieces: Size, missing: Size, has_part_apart: Bool }

pub fn FileStatus.is_complete(self) -> Bool { @missing == 0 and not @has_part_apart }

// Returns how far each chosen file has got, in the order of their ranks.
pub fn Download.status(self, layout: Layout) -> List<FileStatus> {
  claim result.map(status => status.file) == @ranking
  claim every status in result { status.is_complete() == @has_finished(layout, status.file) }
  claim every status in result { @has_right_counts(layout, status) }

  @ranking.map(file => @status_of(layout, file))
}

// Of all the collection's pieces, the status counts those that touch its file, and how many of them
// aren't verified.
pub spec fn Download.has_right_counts(self, layout: Layout, status: FileStatus) -> Bool {
  pieces = range_list(0, layout.piece_count())
  status.pieces == pieces.count(piece => layout.touches(piece, status.file))
    and status.missing
      == pieces.count(piece => layout.touches(piece, status.file) and not @has_verified(piece))
}

// Returns the finished files that a piece touches.
pub fn Download.finished_by(self, layout: Layout, piece: Size) -> List<Size> {
  claim every file: Size {
    result.has(file) == (layout.touches(piece, file) and @has_finished(layout, file))
  }

  @ranking.filter(
    file => layout.pieces_of(file).has(piece) and @status_of(layout, file).is_complete()
  )
}

// Returns the finished files that any of these moves names.
pub fn Download.finished_among(self, layout: Layout, moves: [Move]) -> List<Size> {
  claim every file: Size {
    result.has(file) == (moves.any(move => move.file == file) and @has_finished(layout, file))
  }

  var named = BitSet.new()
  for move in moves { named.add(move.file) }

  @ranking.filter(file => named.has(file) and @status_of(layout, file).is_complete())
}

fn Download.status_of(self, layout: Layout, file: Size) -> FileStatus {
  claim result.file == file and @has_right_counts(layout, result)
  claim if @ranking.has(file) { result.is_complete() == @has_finished(layout, file) }

  pieces = layout.pieces_of(file)
  var missing = 0, has_part_apart = false
  for piece in pieces.start..pieces.end {
    invariant missing == range_list(pieces.start, piece).count(other => not @has_verified(other))

    if not @has_verified(piece) { missing += 1 }
    if @set_apart.has(layout, piece, file) { has_part_apart = true }
  }

  proof counts_stay_in_span(self, layout, file, pieces, layout.piece_count())

  FileStatus { file, pieces: pieces.size(), missing, has_part_apart }
}

// Counting a file's pieces among the first `end` only finds those in its span.
proof fn counts_stay_in_span(
  download: Download,
  layout: Layout,
  file: Size,
  span: Span,
  end: Size,
) {
  require every piece: Int { span.has(piece) == layout.touches(piece, file) }
  claim range_list(0, end).count(piece => layout.touches(piece, file))
    == max(min(end, span.end) - span.start, 0)
  claim range_list(0, end)
      .count(piece => layout.touches(piece, file) and not download.has_verified(piece))
    == range_list(span.start, min(end, span.end)).count(piece => not download.has_verified(piece))

  if end > 0 { counts_stay_in_span(download, layout, file, span, end - 1) }
}
