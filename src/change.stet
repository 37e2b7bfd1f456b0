// The requests that change a download, and the rules that each of them keeps.
import ./collection { Collection }
import ./download { Download, Move, names_part }
import ./layout { Layout }
import ./rejection { Rejection }

pub type Change =
  | select(ranking: List<Size>)
  | verify(piece: Size, digest: List<u8>)
  | have(file: Size, digest: List<u8>)
  | discard(pieces: List<Size>)
  | moved(moves: List<Move>)

// Returns the download as it is after the change. A wrong digest of a piece is a change like any
// other, since it takes a verification back. One of a file is a refusal.
pub fn Change.applied_to(self, take download: Download, collection: Collection) -> Download
    fails Rejection {
  claim succeeds == @is_allowed(collection, old download)
  claim if succeeds {
    @is_done(collection, result) and @does_no_harm(collection, old download, result)
  }

  layout = collection.layout
  match self {
    :select(ranking) => download.select(layout, ranking)
    :verify(piece, digest) =>
      download.record_check(layout, piece, collection.matches(piece, digest))
    :have(file, digest) =>
      download.record_whole_file(layout, file, collection.matches_file(file, digest))
    :discard(pieces) => download.discard(layout, pieces)
    :moved(moves) => download.confirm_moves(layout, moves)
  }

  download
}

pub spec fn Change.is_allowed(self, collection: Collection, before: Download) -> Bool {
  layout = collection.layout
  match self {
    :select(ranking) => is_valid_ranking(layout, ranking)
    :verify(piece, _) => before.wants(layout, piece)
    :have(file, digest) => file < layout.files.size
      and before.ranking.has(file)
      and collection.has_file_digest(file, digest)
    :discard(pieces) => every piece in pieces {
      piece < layout.piece_count() and not before.wants(layout, piece)
    }
    :moved(moves) => every move in moves {
      move.piece < layout.piece_count() and move.file < layout.files.size
    }
  }
}

// The member has got what they asked for.
pub spec fn Change.is_done(self, collection: Collection, after: Download) -> Bool {
  match self {
    :select(ranking) => after.ranking == ranking
    :verify(piece, digest) => after.has_verified(piece) == collection.has_digest(piece, digest)
    :have(file, _) => every piece: Size {
      not after.is_apart(collection.layout, piece, file)
        and if collection.layout.lies_within(piece, file) { after.has_verified(piece) }
    }
    :discard(pieces) => every piece in pieces {
      not after.has_verified(piece)
        and every file: Size { not after.is_apart(collection.layout, piece, file) }
    }
    :moved(moves) => every move in moves {
      not after.is_to_move(collection.layout, move.piece, move.file)
    }
  }
}

// These are worded for any change, so they bind one that's added later too.
pub spec fn Change.does_no_harm(
  self,
  collection: Collection,
  before: Download,
  after: Download,
) -> Bool {
  layout = collection.layout

  // A piece becomes verified only by its published digest, or that of a file with all its bytes.
  gains_are_checked = every piece: Size {
    if after.has_verified(piece) and not before.has_verified(piece) {
      (self is :verify(checked, digest)
          and checked == piece
          and collection.has_digest(piece, digest))
        or (self is :have(file, digest)
          and collection.has_file_digest(file, digest)
          and layout.lies_within(piece, file))
    }
  }

  // A piece is lost only if it fails its check, or if it's discarded and no chosen file needs it.
  losses_are_asked_for = every piece: Size {
    if before.has_verified(piece) and not after.has_verified(piece) {
      (self is :verify(checked, digest)
          and checked == piece
          and not collection.has_digest(piece, digest))
        or (self is :discard(pieces) and pieces.has(piece) and not after.wants(layout, piece))
    }
  }

  // Only SELECT changes the selection, and only to files that exist, each with one rank.
  selection_is_asked_for = identical(after.ranking, before.ranking)
    or (self is :select(ranking) and after.ranking == ranking and is_valid_ranking(layout, ranking))

  // A part stays apart until the member confirms a move that their plan asked for, shows that they
  // have its chosen file whole, or discards it.
  no_scrap_is_forgotten = every piece: Size, file: Size {
    if before.is_apart(layout, piece, file) and not after.is_apart(layout, piece, file) {
      (self is :moved(moves)
          and names_part(moves, piece, file)
          and before.is_to_move(layout, piece, file))
        or (self is :have(whole, digest)
          and whole == file
          and before.ranking.has(file)
          and collection.has_file_digest(file, digest))
        or (self is :discard(pieces) and pieces.has(piece))
    }
  }

  // A part comes to be apart only by being a scrap in the plan.
  only_scraps_are_set_apart = every piece: Size, file: Size {
    if after.is_apart(layout, piece, file) and not before.is_apart(layout, piece, file) {
      self is :select(_) and after.is_scrap(layout, piece, file)
    }
  }

  gains_are_checked
    and losses_are_asked_for
    and selection_is_asked_for
    and no_scrap_is_forgotten
    and only_scraps_are_set_apart
}

spec fn is_valid_ranking(layout: Layout, ranking: [Size]) -> Bool {
  every later in 0..ranking.size {
    ranking[later] < layout.files.size
      and every earlier in 0..later { ranking[earlier] != ranking[later] }
  }
}

// Making a change again straight away succeeds, and changes nothing more.
pub proof fn is_safe_to_repeat(change: Change, download: Download, collection: Collection) {
  claim if change.applied_to(download, collection) returns once {
    change.is_allowed(collection, once)
      and if change.applied_to(once, collection) returns twice {
        twice.is_equivalent_to(collection.layout, once)
      }
  }
}
