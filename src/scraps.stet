// What a member should do with each scrap, which is the part of an unchosen file that lies in one
// piece. The parts of a file that's dropped from the selection become scraps too.
import bitset { BitSet }
import ./download { Download }
import ./layout { Layout, Part }

pub type Advice =
  | await    // It will come with a wanted piece, which can't be checked without it.
  | keep     // The member has it, and a wanted piece needs it.
  | reuse    // The member has it apart, and has to move it into its file, which is now chosen.
  | discard  // The member has it, and no wanted piece needs it.

pub data Scrap { advice: Advice, part: Part }

// Returns the scraps in the order in which they lie in the collection.
pub fn advise(layout: Layout, download: Download) -> List<Scrap> {
  claim every scrap in result {
    layout.is_part(scrap.part)
      and applies(scrap.advice, layout, download, scrap.part.piece, scrap.part.file)
  }

  claim every piece: Size, file: Size, advice: Advice {
    if layout.touches(piece, file) and applies(advice, layout, download, piece, file) {
      any scrap in result {
        scrap.part.piece == piece and scrap.part.file == file and scrap.advice == advice
      }
    }
  }

  // No scrap is listed twice, or out of order.
  claim every later in 0..result.size {
    every earlier in 0..later { result[earlier].part.comes_before(result[later].part) }
  }

  // Nothing that's thrown away is in a piece that any chosen file has a byte in.
  claim every scrap in result {
    if scrap.advice is :discard {
      every file in download.ranking { not layout.touches(scrap.part.piece, file) }
    }
  }

  // What the rules for changes take for a scrap, or for a move to confirm, is what's listed here.
  claim every scrap in result {
    if scrap.advice is :reuse {
      download.is_to_move(layout, scrap.part.piece, scrap.part.file)
    } else {
      download.is_scrap(layout, scrap.part.piece, scrap.part.file)
    }
  }

  // Every scrap gets advice, and so does every other part that's apart in a verified piece.
  claim every piece: Size, file: Size {
    if download.is_scrap(layout, piece, file)
        or (download.is_apart(layout, piece, file) and download.has_verified(piece)) {
      any scrap in result { scrap.part.piece == piece and scrap.part.file == file }
    }
  }

  wanted = download.wanted_pieces(layout)
  chosen = BitSet.of(download.ranking)
  layout.parts_in(download.wanted_or_verified(layout)).filter_map(part => {
    advice: Advice? = if not chosen.has(part.file) {
      advice_if_unchosen(wanted.has(part.piece), download.has_verified(part.piece))
    } else if should_reuse(layout, download, part.piece, part.file) {
      :reuse
    } else {
      none
    }

    Scrap { advice: try advice, part }
  })
}

// Returns one piece's scraps to reuse, as `advise` has them.
pub fn to_reuse_in(layout: Layout, download: Download, piece: Size) -> List<Scrap> {
  claim every scrap in result {
    scrap.advice is :reuse
      and scrap.part.piece == piece
      and layout.is_part(scrap.part)
      and applies(:reuse, layout, download, piece, scrap.part.file)
  }

  claim every file: Size {
    if applies(:reuse, layout, download, piece, file) {
      any scrap in result { scrap.part.file == file }
    }
  }

  claim every later in 0..result.size {
    every earlier in 0..later { result[earlier].part.comes_before(result[later].part) }
  }

  files = BitSet.of(download.ranking.filter(file => should_reuse(layout, download, piece, file)))
  files.list().map(file => Scrap { advice: :reuse, part: layout.part(piece, file) })
}

// This is for a chosen file's part.
fn should_reuse(layout: Layout, download: Download, piece: Size, file: Size) -> Bool {
  download.set_apart.has(layout, piece, file) and download.has_verified(piece)
}

table advice_if_unchosen(is_piece_wanted: Bool, is_piece_verified: Bool) -> Advice? {
  true  | false => :await
  true  | true  => :keep
  false | true  => :discard
  false | false => none
}

spec fn applies(
  advice: Advice,
  layout: Layout,
  download: Download,
  piece: Size,
  file: Size,
) -> Bool {
  is_chosen = download.ranking.has(file)
  is_wanted = download.wants(layout, piece)
  is_held = download.has_verified(piece)
  match advice {
    :await => not is_chosen and is_wanted and not is_held
    :keep => not is_chosen and is_wanted and is_held
    :reuse => is_chosen and download.is_apart(layout, piece, file) and is_held
    :discard => not is_wanted and is_held
  }
}
