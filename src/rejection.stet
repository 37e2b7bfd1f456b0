// Why a request was turned down. The client gets "ERR" and the case's name. If `closes` is true,
// the connection ends there, so that the requests after it aren't run.
pub table Rejection | closes: Bool {
  bad_request       | true  // The line isn't a request, so the client may speak another protocol.
}
