// Reads a request from its line. README.md describes the protocol.
import ./rejection { Rejection }

pub type Request = info | files | quit

// Returns the token from the line that opens a connection.
pub fn parse_login(line: [u8]) -> Str? {
  ["LOGIN", token] = (try line.utf8()).words().list() else return none
  token
}

pub fn parse(line: [u8]) -> Request fails Rejection {
  text = line.utf8() else fail Rejection.bad_request
  match text.words().list() {
    ["INFO"] => :info
    ["FILES"] => :files
    ["QUIT"] => :quit
    else => fail Rejection.bad_request
  }
}
