// What a member should do with each scrap, which is the part of an unchosen file that lies in one
// piece. The parts of a file that's dropped from the selection become scraps too.
import bitset { BitSet }
import ./download { Download }
import ./layout { Layout, Part }

pub type Advice =
  | await    // It will come with a wanted piece, which can't be checked without it.
  | keep     // The member has it, and a wanted piece needs it.
  | reuse    // The member had it as a scrap, and has now chosen its file.
  | discard  // The member has it, and no wanted piece needs it.

pub data Scrap { advice: Advice, part: Part }

// Returns the scraps in the order in which they lie in the collection.
pub fn advise(layout: Layout, download: Download) -> List<Scrap> {
  claim every scrap in result {
    layout.is_part(scrap.part)
      and applies(scrap.advice, layout, download, scrap.part.piece, scrap.part.file)
  }

  claim every piece: Size, file: Size, advice: Advice {
    if layout.touches(piece, file) and applies(advice, layout, download, piece, file) {
      any scrap in result {
        scrap.part.piece == piece and scrap.part.file == file and scrap.advice == advice
      }
    }
  }

  // No scrap is listed twice, or out of order.
  claim every later in 0..result.size {
    every earlier in 0..later { result[earlier].part.comes_before(result[later].part) }
  }

  // Nothing that's thrown away is in a piece that any chosen file has a byte in.
  claim every scrap in result {
    if scrap.advice is :discard {
      every file in download.ranking() { not layout.touches(scrap.part.piece, file) }
    }
  }

  wanted = download.wanted_pieces(layout)
  chosen = BitSet.of(download.ranking())
  chosen_before = BitSet.of(download.selection.previous)
  layout.parts_in(download.wanted_or_verified(layout)).filter_map(part => {
    advice: Advice? = if not chosen.has(part.file) {
      advice_if_unchosen(wanted.has(part.piece), download.has_verified(part.piece))
    } else if not chosen_before.has(part.file) and download.holdings.carried_over.has(part.piece) {
      :reuse
    } else {
      none
    }

    Scrap { advice: try advice, part }
  })
}

table advice_if_unchosen(is_piece_wanted: Bool, is_piece_verified: Bool) -> Advice? {
  true  | false => :await
  true  | true  => :keep
  false | true  => :discard
  false | false => none
}

spec fn applies(
  advice: Advice,
  layout: Layout,
  download: Download,
  piece: Size,
  file: Size,
) -> Bool {
  is_chosen = download.selection.ranking.has(file)
  is_wanted = download.wants(layout, piece)
  is_held = download.has_verified(piece)
  was_scrap =
    download.holdings.carried_over.has(piece) and not download.selection.previous.has(file)
  match advice {
    :await => not is_chosen and is_wanted and not is_held
    :keep => not is_chosen and is_wanted and is_held
    :reuse => is_chosen and was_scrap and is_held
    :discard => not is_wanted and is_held
  }
}
