// Reads a request from its line. README.md describes the protocol.
import ./rejection { Rejection }

pub type Request = info | files | select(ranking: List<Size>) | plan | quit

// Returns the token from the line that opens a connection.
pub fn parse_login(line: [u8]) -> Str? {
  ["LOGIN", token] = (try line.utf8()).words().list() else return none
  token
}

pub fn parse(line: [u8]) -> Request fails Rejection {
  text = line.utf8() else fail Rejection.bad_request
  words = text.words().list()
  match words {
    ["INFO"] => :info
    ["FILES"] => :files
    ["SELECT", ..] => :select(words[1..].map(parse_number))
    ["PLAN"] => :plan
    ["QUIT"] => :quit
    else => fail Rejection.bad_request
  }
}

fn parse_number(word: Str) -> Size fails Rejection {
  number = word.parse_digits(10) else fail Rejection.bad_request
  Size.of(number) else fail Rejection.bad_request
}
