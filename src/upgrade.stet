// Carries a download over to another edition. Its files and pieces have other numbers there, so a
// byte is known by its file and its offset in that file.
part of download

// Takes a download in an earlier edition, and returns it in the current one.
pub fn Download.upgraded(self, gap: Gap, layout: Layout) -> Download {
  claim result.is_upgrade_of(self, gap, layout)

  Download {
    ranking: @ranking.filter_map(file => gap.new_numbers[file]),
    verified: carry_verified(gap, layout, @verified),
    set_apart: carry_apart(gap, layout, @parts_apart(gap.old_layout)),
  }
}

pub spec fn Download.is_upgrade_of(self, before: Download, gap: Gap, layout: Layout) -> Bool {
  keeps_paths = @ranking == before.ranking.filter_map(file => gap.new_number_of(file))

  // A piece is verified exactly when each of its bytes is unchanged, and lay in a verified piece.
  keeps_checks = every piece: Size {
    @has_verified(piece)
      == (piece < layout.piece_count()
        and every file: Size { was_verified(gap, layout, before.verified, piece, file) })
  }

  // A part is apart exactly when it's a scrap, or has an unchanged byte that was apart.
  keeps_scraps = every piece: Size, file: Size {
    @is_apart(layout, piece, file)
      == (@is_scrap(layout, piece, file)
        or (gap.origin_of(file) is some(origin) and any source: Size {
          came_from(gap, layout, piece, file, source)
            and before.is_apart(gap.old_layout, source, origin)
        }))
  }

  keeps_paths and keeps_checks and keeps_scraps
}

// Whether each byte of a file in a new piece is unchanged, and lay in one of these old pieces.
spec fn was_verified(gap: Gap, layout: Layout, verified: BitSet, piece: Size, file: Size) -> Bool {
  not layout.touches(piece, file)
    or (gap.origin_of(file) is not none and every source: Size {
      if came_from(gap, layout, piece, file, source) { verified.has(source) }
    })
}

// Whether any byte of an unchanged file that's in a new piece lay in the old piece `source`.
spec fn came_from(gap: Gap, layout: Layout, piece: Size, file: Size, source: Size) -> Bool {
  gap.origin_of(file) is some(origin) and any offset: Size {
    layout.has_byte(piece, file, offset) and gap.old_layout.piece_at(origin, offset) == source
  }
}

fn Download.parts_apart(self, layout: Layout) -> PartSet {
  claim every piece: Size, file: Size {
    result.has(layout, piece, file) == @is_apart(layout, piece, file)
  }

  var parts = PartSet.of(layout, @wanted_or_verified(layout), excepted: @ranking)
  parts.add_all(@set_apart)
  parts
}

// Returns the old pieces that a new part's bytes lay in. `origin` is its file's old number.
fn sources_of(gap: Gap, layout: Layout, piece: Size, file: Size, origin: Size) -> Span {
  proved require layout.touches(piece, file) and gap.origin_of(file) == origin
  claim every source: Size {
    result.has(source) == came_from(gap, layout, piece, file, source)
  }

  part = layout.part(piece, file)
  start = gap.old_layout.files[origin].start + part.offset
  old_size = gap.old_layout.piece_size
  sources = Span { start: start / old_size, end: (start + part.size).ceil_div(old_size) }

  // For each of those pieces, this is the first of the part's bytes that lay in it.
  prove every source: Size {
    first = part.offset + max(source * old_size - start, 0)
    if sources.has(source) {
      first < part.offset + part.size
        and gap.old_layout.piece_at(origin, first) == source
        and layout.has_byte(piece, file, first)
    }
  }

  sources
}

// Returns the new pieces whose bytes are all unchanged, and all lay in these old pieces.
fn carry_verified(gap: Gap, layout: Layout, verified: BitSet) -> BitSet {
  claim every piece: Size {
    result.has(piece)
      == (piece < layout.piece_count()
        and every file: Size { was_verified(gap, layout, verified, piece, file) })
  }

  var carried = BitSet.new()
  _ = carried.add_range(0, layout.piece_count())
  for file in 0..layout.files.size {
    invariant every p: Size {
      carried.has(p)
        == (p < layout.piece_count()
          and every f: Size { f >= file or was_verified(gap, layout, verified, p, f) })
    }

    pieces = layout.pieces_of(file)
    for piece in pieces.start..pieces.end {
      invariant every p: Size {
        carried.has(p)
          == (p < layout.piece_count()
            and (p >= piece or was_verified(gap, layout, verified, p, file))
            and every f: Size { f >= file or was_verified(gap, layout, verified, p, f) })
      }

      if not is_part_verified(gap, layout, verified, piece, file) { carried.remove(piece) }
    }
  }

  carried
}

fn is_part_verified(gap: Gap, layout: Layout, verified: BitSet, piece: Size, file: Size) -> Bool {
  proved require layout.touches(piece, file)
  claim result == was_verified(gap, layout, verified, piece, file)

  origin = gap.origins[file] else return false
  not sources_of(gap, layout, piece, file, origin).any(source => not verified.has(source))
}

spec fn was_apart(gap: Gap, layout: Layout, apart: PartSet, piece: Size, file: Size) -> Bool {
  gap.origin_of(file) is some(origin) and any source: Size {
    came_from(gap, layout, piece, file, source) and apart.has(gap.old_layout, source, origin)
  }
}

// Returns the new parts of unchanged files that have a byte of any of these old parts.
fn carry_apart(gap: Gap, layout: Layout, apart: PartSet) -> PartSet {
  claim every piece: Size, file: Size {
    result.has(layout, piece, file) == was_apart(gap, layout, apart, piece, file)
  }

  var carried = PartSet.new()
  for file in 0..layout.files.size {
    invariant every p: Size, f: Size {
      carried.has(layout, p, f)
        == (f < file and layout.touches(p, f) and was_apart(gap, layout, apart, p, f))
    }

    pieces = layout.pieces_of(file)
    for piece in pieces.start..pieces.end {
      invariant every p: Size, f: Size {
        is_done = f < file or (f == file and p < piece)
        carried.has(layout, p, f)
          == (is_done and layout.touches(p, f) and was_apart(gap, layout, apart, p, f))
      }

      if is_part_apart(gap, layout, apart, piece, file) { carried.add(layout, piece, file) }
    }
  }

  carried
}

fn is_part_apart(gap: Gap, layout: Layout, apart: PartSet, piece: Size, file: Size) -> Bool {
  proved require layout.touches(piece, file)
  claim result == was_apart(gap, layout, apart, piece, file)

  origin = gap.origins[file] else return false
  sources_of(gap, layout, piece, file, origin)
    .any(source => apart.has(gap.old_layout, source, origin))
}
