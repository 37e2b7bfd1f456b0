// Carries out a member's requests. A change is on disk before its reply is made.
import error
import sha256
import ./change { Change }
import ./collection { Collection }
import ./download { Download }
import ./layout { Layout }
import ./protocol { Request }
import ./rejection { Rejection }
import ./replies
import ./state

const memory_per_line = 256
const memory_per_part = 96
const memory_per_rank = 48  // A download is copied several times on its way to the disk.
const copies_per_byte = 3   // This is for a piece's bytes, or a path's, on their way to the reply.

// Roughly how many bytes a request takes, so that a crowd waits its turn for memory. A request is
// refused if there's never this much to spare, so it mustn't be far too high either.
// If the member is behind and the request needs their download, this fails, so that its numbers are
// never looked at.
pub fn memory_needed(collection: Collection, member: Str, request: Request) -> Int fails Rejection {
  match request {
    :info | :quit => 0
    :files => collection.names.sum(name => memory_to_list(name))
    :changes => memory_for_changes(collection, member)
    :upgrade(fingerprint) if fingerprint != collection.fingerprint => 0
    :upgrade(_) => memory_for_upgrade(collection, member)
    :plan | :status | :get(_) | :change(_) =>
      memory_to_work_on(collection, state.download_of(collection, member), request)
  }
}

fn memory_to_work_on(collection: Collection, download: Download, request: Request) -> Int {
  layout = collection.layout
  for_request = match request {
    :change(:select(ranking)) => memory_for_select(layout, download, ranking)
    :change(:have(file, digest)) =>
      memory_for_have(layout, download, file, collection.matches_file(file, digest))
    :plan => memory_for_plan(layout, download)
    :status => memory_per_line * download.ranking().size
    :get(piece) if piece < layout.piece_count() =>
      layout.parts_of(piece).sum(part => memory_per_part + copies_per_byte * part.size)
    // Each chosen file that a piece touches may have a line, to reuse its part or to finish it.
    :change(:verify(piece, _)) if piece < layout.piece_count() =>
      memory_per_line * min(layout.parts_of(piece).size, download.ranking().size)
    :change(:moved(moves)) => memory_per_line * min(moves.size, download.ranking().size)
    :get(_) | :change(:verify(_, _) | :discard(_)) => 0
    :info | :files | :changes | :upgrade(_) | :quit => panic("this request works on no download")
  }

  for_request + memory_for_download(layout, download)
}

fn memory_to_list(path: Str) -> Int {
  memory_per_line + copies_per_byte * replies.encode_path(path).size
}

fn memory_for_changes(collection: Collection, member: Str) -> Int {
  gap = state.gap_of(collection, member) else return 0
  gap.differences.sum(difference => memory_to_list(difference.file.path))
}

fn memory_for_upgrade(collection: Collection, member: Str) -> Int {
  upgraded = state.download_if_upgraded(collection, member)
  for_plan = memory_to_work_on(collection, upgraded, :plan)
  gap = state.gap_of(collection, member) else return for_plan

  // The old download is copied too, and may have ranked every file.
  for_plan + memory_per_rank * gap.old_layout.files.size + gap.old_layout.piece_count()
}

// A byte for each piece and each file is room for eight copies of a set of pieces or parts.
fn memory_for_download(layout: Layout, download: Download) -> Int {
  ranks = download.ranking().size + download.selection.previous.size
  memory_per_rank * ranks + layout.piece_count() + layout.files.size
}

fn memory_for_select(layout: Layout, take download: Download, ranking: [Size]) -> Int {
  download.select(layout, ranking) catch _ { return 0 }  // A refusal has no plan.
  memory_per_rank * ranking.size + memory_for_plan(layout, download)
}

fn memory_for_have(layout: Layout, take download: Download, file: Size, matches: Bool) -> Int {
  download.record_whole_file(layout, file, matches) catch _ { return 0 }  // A refusal has no plan.
  memory_for_plan(layout, download)
}

// Each part has a line at most, as a piece's `fetch` stands in for a part that gets no advice.
fn memory_for_plan(layout: Layout, download: Download) -> Int {
  memory_per_line * layout.count_parts_in(download.wanted_or_verified(layout))
}

pub fn respond(collection: Collection, member: Str, request: Request) -> List<u8> fails Rejection {
  // A change is confirmed only once it's saved, and a check passes only with the right digest.
  claim if succeeds and request is :change(change) {
    any state.update(_, _, saved) returned download {
      saved == change and if change is :verify(piece, _) { download.has_verified(piece) }
    }
  }

  claim if succeeds and request is :upgrade(_) { state.upgrade returned _ }

  run(collection, member, request) catch error.Error(failure) {
    Log.line("can't save a change: {failure}")
    fail Rejection.down
  }
}

fn run(collection: Collection, member: Str, request: Request) -> List<u8> {
  layout = collection.layout
  reply: Text = match request {
    :info => replies.info(collection)
    :files => replies.files(collection)
    :plan => replies.plan(layout, state.download_of(collection, member))
    :get(piece) => return replies.piece(get(collection, member, piece))
    :status => replies.status(state.download_of(collection, member).status(layout))
    :change(change) => confirm(layout, change, state.update(collection, member, change))
    :changes => if state.gap_of(collection, member) is some(gap) {
      replies.changes(gap.differences)
    } else {
      replies.changes([])
    }
    :upgrade(fingerprint) => replies.plan(layout, state.upgrade(collection, member, fingerprint))
    :quit => replies.ok
  }

  reply.into_bytes()
}

fn get(collection: Collection, member: Str, piece: Size) -> List<u8> {
  claim if succeeds { collection.has_digest(piece, sha256.sha256(result)) }

  state.download_of(collection, member).check_wanted(collection.layout, piece)
  collection.read_piece(piece) catch failure {
    Log.line("can't read a piece: {failure}")
    fail Rejection.unreadable
  }
}

// Words the reply to a change, given the download that it left.
fn confirm(layout: Layout, change: Change, download: Download) -> Text fails Rejection {
  claim fails == (change is :verify(piece, _) and not download.has_verified(piece))

  match change {
    :select(_) | :have(_, _) => replies.plan(layout, download)
    :verify(piece, _) => {
      if not download.has_verified(piece) { fail Rejection.mismatch }
      replies.verified(layout, download, piece)
    }
    :discard(_) => replies.ok
    :moved(moves) => replies.finished(download.finished_among(layout, moves))
  }
}
