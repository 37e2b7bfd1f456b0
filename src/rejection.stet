// Why a request was turned down. The client gets "ERR" and the case's name. If `closes` is true,
// the connection ends there, so that the requests after it aren't run.
pub table Rejection | closes: Bool {
  bad_request       | true   // The line isn't a request, so the client may speak another protocol.
  too_long          | true   // The line is over its limit.
  denied            | true   // The first request isn't a LOGIN with a member's token.
  busy              | true   // This address has tried too many tokens, or the server has no room.
  down              | true   // The disk failed, and the change may or may not have been saved.
  wrong_edition     | false  // The connection has to upgrade, or UPGRADE named another edition.
  no_such_file      | false
  no_such_piece     | false
  repeated_file     | false  // A file can have only one rank.
  not_wanted        | false  // The piece touches none of the chosen files, or the file isn't one.
  mismatch          | false  // The digest is wrong. After VERIFY, the piece has to be fetched again.
  unreadable        | false  // The server's own copy of the piece is missing or damaged.
  still_needed      | false  // A piece can't be discarded, because it touches a chosen file.
}
