// Writes the replies. README.md describes them.
import system
import ./collection { Collection }
import ./download { Download, FileStatus }
import ./edition { Difference }
import ./layout { Layout }
import ./rejection { Rejection }
import ./schedule
import ./scraps { Scrap }

pub const ok = "OK\n"

pub fn welcome(member: Str) -> Text { "OK {member.percent_encode()}\n" }

pub fn rejected(reason: Rejection) -> Text { "ERR {reason.name}\n" }

pub fn info(collection: Collection) -> Text {
  layout = collection.layout
  counts = "{layout.files.size} {layout.piece_count()}"
  "OK {counts} {layout.piece_size} {layout.total_size()} {collection.fingerprint}\n"
}

pub fn files(collection: Collection) -> Text {
  var lines = List<Text>()
  for file, bytes in collection.layout.files {
    pieces = collection.layout.pieces_of(file)
    path = encode_path(collection.path_of(file))
    lines.push("{file} {bytes.start} {bytes.size()} {pieces.start} {pieces.size()} {path}")
  }

  listing(lines)
}

// A file's name may not be UTF-8, or may have a space or a newline that would break up a reply.
pub fn encode_path(path: Str) -> Text {
  path.split('/').map(name => system.raw_name_bytes(name).percent_encode()).join("/")
}

pub fn changes(differences: [Difference]) -> Text {
  listing(differences.map(entry => "{entry.kind.name} {encode_path(entry.file.path)}"))
}

pub fn plan(layout: Layout, download: Download) -> Text {
  var lines = schedule.fetch_order(layout, download).map(piece => "fetch {piece}")
  for scrap in scraps.advise(layout, download) { lines.push(scrap_line(scrap)) }

  listing(lines)
}

fn scrap_line(scrap: Scrap) -> Text {
  part = scrap.part
  "{scrap.advice.name} {part.piece} {part.file} {part.offset} {part.size}"
}

pub fn piece(bytes: [u8]) -> List<u8> { concat(["OK {bytes.size}\n", bytes]) }

pub fn verified(layout: Layout, download: Download, piece: Size) -> Text {
  to_reuse = scraps.to_reuse_in(layout, download, piece).map(scrap_line)
  listing(to_reuse + download.finished_by(layout, piece).map(complete_line))
}

pub fn finished(files: [Size]) -> Text { listing(files.map(complete_line)) }

fn complete_line(file: Size) -> Text { "complete {file}" }

pub fn status(files: [FileStatus]) -> Text {
  listing(files.map(entry => {
    progress = if entry.is_complete() { "complete" } else { "incomplete" }
    "{progress} {entry.file} {entry.pieces - entry.missing} {entry.pieces}"
  }))
}

fn listing(lines: [Text]) -> Text {
  var reply = "OK {lines.size}\n"
  reply.reserve(lines.sum(line => line.size + 1))
  for line in lines { reply.add("{line}\n") }

  reply
}
