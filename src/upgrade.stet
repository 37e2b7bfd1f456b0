// Carries a download over to another edition. Its files and pieces have other numbers there, so a
// byte is known by its file and its offset in that file.
part of download

// Takes a download as it was saved in an earlier edition, and returns it in the current one.
pub fn Download.upgraded(take self, gap: Gap, layout: Layout) -> Download {
  before = @migrated(gap.old_layout)
  Download {
    selection: Selection { ranking: before.ranking().filter_map(file => gap.new_numbers[file]) },
    holdings: Holdings {
      verified: carry_verified(gap, layout, before.holdings.verified),
      set_apart: carry_apart(gap, layout, before.parts_apart(gap.old_layout)),
    },
  }
}

fn Download.parts_apart(self, layout: Layout) -> PartSet {
  var parts = PartSet.of(layout, @wanted_or_verified(layout), excepted: @ranking())
  parts.add_all(@holdings.set_apart)
  parts
}

// Returns the old pieces that a new part's bytes lay in, given its file's old number.
fn sources_of(part: Part, old_layout: Layout, origin: Size) -> Span {
  start = old_layout.files[origin].start + part.offset
  Span {
    start: start / old_layout.piece_size,
    end: (start + part.size).ceil_div(old_layout.piece_size),
  }
}

// Returns the new pieces whose bytes are all unchanged, and all lay in these old pieces.
fn carry_verified(gap: Gap, layout: Layout, verified: BitSet) -> BitSet {
  var carried = BitSet.new()
  _ = carried.add_range(0, layout.piece_count())
  for file in 0..layout.files.size {
    pieces = layout.pieces_of(file)
    for piece in pieces.start..pieces.end {
      is_carried = gap.origins[file] is some(origin)
        and not sources_of(layout.part(piece, file), gap.old_layout, origin)
          .any(source => not verified.has(source))
      if not is_carried { carried.remove(piece) }
    }
  }

  carried
}

// Returns the new parts of unchanged files that have a byte of any of these old parts.
fn carry_apart(gap: Gap, layout: Layout, apart: PartSet) -> PartSet {
  var carried = PartSet.new()
  for file in 0..layout.files.size {
    origin = gap.origins[file] else continue
    pieces = layout.pieces_of(file)
    for piece in pieces.start..pieces.end {
      sources = sources_of(layout.part(piece, file), gap.old_layout, origin)
      if sources.any(source => apart.has(gap.old_layout, source, origin)) {
        carried.add(layout, piece, file)
      }
    }
  }

  carried
}
