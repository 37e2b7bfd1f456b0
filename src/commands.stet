// Carries out a member's requests. A change is on disk before its reply is made.
import error
import sha256
import ./change { Change }
import ./collection { Collection }
import ./download { Download }
import ./layout { Layout }
import ./protocol { Request }
import ./rejection { Rejection }
import ./replies
import ./state

pub fn respond(collection: Collection, member: Str, request: Request) -> List<u8> fails Rejection {
  // A change is confirmed only once it's saved, and a check passes only with the right digest.
  claim if succeeds and request is :on_download(:change(change)) {
    any state.update(_, _, saved) returned download {
      saved == change and if change is :verify(piece, _) { download.has_verified(piece) }
    }
  }

  claim if succeeds and request is :upgrade(_) { state.upgrade returned _ }

  run(collection, member, request) catch error.Error(failure) {
    Log.line("can't save a change: {failure}")
    fail Rejection.down
  }
}

fn run(collection: Collection, member: Str, request: Request) -> List<u8> {
  layout = collection.layout
  reply: Text = match request {
    :info => replies.info(collection)
    :files => replies.files(collection)
    :on_download(asked) => match asked {
      :plan => replies.plan(layout, state.download_of(collection, member))
      :get(piece) => return replies.piece(get(collection, member, piece))
      :status => replies.status(state.download_of(collection, member).status(layout))
      :change(change) => confirm(layout, change, state.update(collection, member, change))
    }
    :changes => if state.gap_of(collection, member) is some(gap) {
      replies.changes(gap.differences)
    } else {
      replies.changes([])
    }
    :upgrade(fingerprint) => replies.plan(layout, state.upgrade(collection, member, fingerprint))
    :quit => replies.ok
  }

  reply.into_bytes()
}

fn get(collection: Collection, member: Str, piece: Size) -> List<u8> {
  claim if succeeds { collection.has_digest(piece, sha256.sha256(result)) }

  state.download_of(collection, member).check_wanted(collection.layout, piece)
  collection.read_piece(piece) catch failure {
    Log.line("can't read a piece: {failure}")
    fail Rejection.unreadable
  }
}

// Words the reply to a change, given the download that it left.
fn confirm(layout: Layout, change: Change, download: Download) -> Text fails Rejection {
  claim fails == (change is :verify(piece, _) and not download.has_verified(piece))

  match change {
    :select(_) | :have(_, _) => replies.plan(layout, download)
    :verify(piece, _) => {
      if not download.has_verified(piece) { fail Rejection.mismatch }
      replies.verified(layout, download, piece)
    }
    :discard(_) => replies.ok
    :moved(moves) => replies.finished(download.finished_among(layout, moves))
  }
}
