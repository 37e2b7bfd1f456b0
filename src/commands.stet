// Carries out a member's requests. A change is on disk before its reply is made.
import error
import ./collection { Collection }
import ./layout { Layout }
import ./protocol { Request }
import ./rejection { Rejection }
import ./replies
import ./state

const memory_per_line = 256

// Roughly how many bytes it takes to build the reply, so that a crowd waits its turn for memory.
pub fn memory_needed(layout: Layout, request: Request) -> Int {
  match request {
    :select(_) | :plan => memory_per_line * (layout.files.size + layout.piece_count())
    :files | :status => memory_per_line * layout.files.size
    :get(_) => 3 * layout.piece_size
    :info | :verify(_, _) | :discard(_) | :quit => 0
  }
}

pub fn respond(collection: Collection, member: Str, request: Request) -> List<u8> fails Rejection {
  run(collection, member, request) catch error.Error(failure) {
    Log.line("can't save a change: {failure}")
    fail Rejection.down
  }
}

fn run(collection: Collection, member: Str, request: Request) -> List<u8> {
  layout = collection.layout
  reply: Text = match request {
    :info => replies.info(collection)
    :files => replies.files(collection)
    :select(ranking) => {
      replies.plan(layout, state.update(member, download => download.select(layout, ranking)))
    }
    :plan => replies.plan(layout, state.download_of(member))
    :get(piece) => return replies.piece(get(collection, member, piece))
    :verify(piece, digest) => replies.finished(verify(collection, member, piece, digest))
    :status => replies.status(state.download_of(member).status(layout))
    :discard(pieces) => {
      _ = state.update(member, download => download.discard(layout, pieces))
      replies.ok
    }
    :quit => replies.ok
  }

  reply.into_bytes()
}

fn get(collection: Collection, member: Str, piece: Size) -> List<u8> {
  state.download_of(member).check_wanted(collection.layout, piece)
  collection.read_piece(piece) catch failure {
    Log.line("can't read a piece: {failure}")
    fail Rejection.unreadable
  }
}

// Compares the member's digest with the published one, and returns the files that the piece
// finishes. The server never gives digests out, so a client has to hash what it really holds.
fn verify(collection: Collection, member: Str, piece: Size, digest: [u8]) -> List<Size> {
  layout = collection.layout
  if piece >= layout.piece_count() { fail Rejection.no_such_piece }
  matches = collection.matches(piece, digest)
  checked = state.update(member, download => download.record_check(layout, piece, matches))
  if not matches { fail Rejection.mismatch }
  checked.finished_by(layout, piece)
}
