// Reads a request from its line. README.md describes the protocol.
import ./rejection { Rejection }

pub type Request = info | files | quit

pub fn parse(line: [u8]) -> Request fails Rejection {
  text = line.utf8() else fail Rejection.bad_request
  match text.words().list() {
    ["INFO"] => :info
    ["FILES"] => :files
    ["QUIT"] => :quit
    else => fail Rejection.bad_request
  }
}
