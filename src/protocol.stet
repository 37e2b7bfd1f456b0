// Reads a request from its line. README.md describes the protocol.
import codec
import ./change { Change }
import ./download { Move }
import ./rejection { Rejection }

pub type Request =
  | info
  | files
  | changes
  | upgrade(fingerprint: Text)
  | on_download(DownloadRequest)
  | quit

// These requests, or their replies, have the numbers of the member's own edition. So they're
// refused on a connection that has yet to upgrade.
pub type DownloadRequest = plan | status | get(piece: Size) | change(Change)

// Returns the token from the line that opens a connection.
pub fn parse_login(line: [u8]) -> Str? {
  ["LOGIN", token] = (try line.utf8()).words().list() else return none
  token
}

pub fn parse(line: [u8]) -> Request fails Rejection {
  text = line.utf8() else fail Rejection.bad_request
  words = text.words().list()
  match words {
    ["INFO"] => :info
    ["FILES"] => :files
    ["CHANGES"] => :changes
    ["UPGRADE", fingerprint] => :upgrade(fingerprint)
    ["QUIT"] => :quit
    else => :on_download(parse_download_request(words))
  }
}

fn parse_download_request(words: [Str]) -> DownloadRequest fails Rejection {
  match words {
    ["SELECT", ..] => :change(:select(words[1..].map(parse_number)))
    ["PLAN"] => :plan
    ["GET", piece] => :get(parse_number(piece))
    ["VERIFY", piece, digest] => :change(:verify(parse_number(piece), parse_digest(digest)))
    ["HAVE", file, digest] => :change(:have(parse_number(file), parse_digest(digest)))
    ["STATUS"] => :status
    ["DISCARD", ..] => :change(:discard(words[1..].map(parse_number)))
    ["MOVED", ..] => :change(:moved(words[1..].chunks(2).map(parse_move)))
    else => fail Rejection.bad_request
  }
}

fn parse_number(word: Str) -> Size fails Rejection {
  number = word.parse_digits(10) else fail Rejection.bad_request
  Size.of(number) else fail Rejection.bad_request
}

fn parse_move(words: [Str]) -> Move fails Rejection {
  [piece, file] = words else fail Rejection.bad_request
  Move { piece: parse_number(piece), file: parse_number(file) }
}

fn parse_digest(word: Str) -> List<u8> fails Rejection {
  if word.size != 64 { fail Rejection.bad_request }
  codec.from_hex(word) else fail Rejection.bad_request
}
