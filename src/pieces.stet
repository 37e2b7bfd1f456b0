// Reads pieces from the files on disk, both for a start and for members.
part of collection

// The files' paths, borrowed from a start's listing of the folder or from the saved edition.
type Paths = listed([Text]) | saved([Frozen<File>])

fn Paths.get(self, file: Size) -> Str? {
  match self {
    :listed(paths) => try paths.get(file)
    :saved(files) => (try files.get(file)).path
  }
}

pub data Damaged { piece: Size }

pub Damaged is Shown {
  fn text(self) -> LogLine { "piece {@piece} has changed on disk" }
}

// Fails if the piece on disk no longer has this digest.
fn read_checked(
  folder: io.Folder,
  layout: Layout,
  paths: Paths,
  piece: Size,
  digest: Digest,
) -> List<u8> {
  bytes = read_unchecked(folder, layout, paths, piece)
  if sha256.sha256(bytes) != digest { fail Damaged { piece } }
  bytes
}

fn read_unchecked(folder: io.Folder, layout: Layout, paths: Paths, piece: Size) -> List<u8> {
  claim never uses files except [files.read]
  claim every contents: List<u8> {
    if succeeds and piece < layout.piece_count() and is_on_disk(layout, paths, contents) {
      result == layout.bytes_of(piece, contents)
    }
  }

  var bytes = List<u8>()
  parts = layout.parts_of(piece)
  spec start = piece * layout.piece_size
  for done, part in parts {
    invariant start + bytes.size == layout.reach(parts[..done], start)
    invariant every contents: List<u8> {
      if is_on_disk(layout, paths, contents) {
        every at, byte in bytes { contents.get(start + at) == byte }
      }
    }

    bytes.append(read_part(folder, layout, paths, part))
  }

  bytes
}

fn read_part(folder: io.Folder, layout: Layout, paths: Paths, part: Part) -> List<u8> {
  proved require layout.is_part(part)
  claim if succeeds { result.size == part.size }
  claim every contents: List<u8> {
    if succeeds and is_on_disk(layout, paths, contents) {
      every at, byte in result { contents.get(layout.start_of(part) + at) == byte }
    }
  }

  file = folder.open(paths.get(part.file) else panic("each file has a path"))
  file.read_exact(part.offset, part.size) else fail Damaged { piece: part.piece }
}

// `contents` is the files laid end to end, as every read of them has found them so far.
spec fn is_on_disk(layout: Layout, paths: Paths, contents: [u8]) -> Bool {
  contents.size == layout.total_size() and every io.Folder.open(_, name) returned opened {
    every file, span in layout.files {
      if paths.names(file, name) {
        span.end <= contents.size and io.holds(opened.name, contents[span.start..span.end])
      }
    }
  }
}

spec fn Paths.names(self, file: Size, name: Str) -> Bool {
  match self {
    :listed(paths) => file < paths.size and paths[file] == name
    :saved(files) => file < files.size and files[file].path == name
  }
}
