// Estimates the memory that each request takes. talk.stet reserves that much before the request is
// carried out, so that a crowd waits its turn.
import ./collection { Collection }
import ./download { Download }
import ./layout { Layout }
import ./protocol { DownloadRequest, Request }
import ./rejection { Rejection }
import ./replies
import ./state

const memory_per_line = 256
const memory_per_part = 96
const memory_per_rank = 48  // A download is copied several times on its way to the disk.
const copies_per_byte = 3   // This is for a piece's bytes, or a path's, on their way to the reply.

// Roughly how many bytes a request takes. A request is refused if there's never this much to spare,
// so it mustn't be far too high either.
pub fn memory_needed(collection: Collection, member: Str, request: Request) -> Int fails Rejection {
  match request {
    :info | :quit => 0
    :files => memory_for_files(collection)
    :changes => memory_for_changes(collection, member)
    :upgrade(fingerprint) if fingerprint != collection.fingerprint => 0
    :upgrade(_) => memory_for_upgrade(collection, member)
    :on_download(asked) =>
      memory_to_work_on(collection, state.download_of(collection, member), asked)
  }
}

fn memory_to_work_on(collection: Collection, download: Download, request: DownloadRequest) -> Int {
  layout = collection.layout
  for_request = match request {
    :change(:select(ranking)) => memory_for_select(layout, download, ranking)
    :change(:have(file, digest)) =>
      memory_for_have(layout, download, file, collection.matches_file(file, digest))
    :plan => memory_for_plan(layout, download)
    :status => memory_per_line * download.ranking.size
    :get(piece) if piece < layout.piece_count() =>
      layout.parts_of(piece).sum(part => memory_per_part + copies_per_byte * part.size)
    // Each chosen file that a piece touches may have a line, to reuse its part or to finish it.
    :change(:verify(piece, _)) if piece < layout.piece_count() =>
      memory_per_line * min(layout.parts_of(piece).size, download.ranking.size)
    :change(:moved(moves)) => memory_per_line * min(moves.size, download.ranking.size)
    :get(_) | :change(:verify(_, _) | :discard(_)) => 0
  }

  for_request + memory_for_download(layout, download)
}

fn memory_to_list(path: Str) -> Int {
  memory_per_line + copies_per_byte * replies.encode_path(path).size
}

fn memory_for_files(collection: Collection) -> Int {
  var total = 0
  for file in 0..collection.layout.files.size { total += memory_to_list(collection.path_of(file)) }

  total
}

fn memory_for_changes(collection: Collection, member: Str) -> Int {
  gap = state.gap_of(collection, member) else return 0
  gap.differences.sum(difference => memory_to_list(difference.file.path))
}

fn memory_for_upgrade(collection: Collection, member: Str) -> Int {
  upgraded = state.download_if_upgraded(collection, member)
  for_plan = memory_to_work_on(collection, upgraded, :plan)
  gap = state.gap_of(collection, member) else return for_plan

  // The old download is copied too, and may have ranked every file.
  for_plan + memory_per_rank * gap.old_layout.files.size + gap.old_layout.piece_count()
}

// A byte for each piece and each file is room for eight copies of a set of pieces or parts.
fn memory_for_download(layout: Layout, download: Download) -> Int {
  memory_per_rank * download.ranking.size + layout.piece_count() + layout.files.size
}

fn memory_for_select(layout: Layout, take download: Download, ranking: [Size]) -> Int {
  download.select(layout, ranking) catch _ { return 0 }  // A refusal has no plan.
  memory_per_rank * ranking.size + memory_for_plan(layout, download)
}

fn memory_for_have(layout: Layout, take download: Download, file: Size, matches: Bool) -> Int {
  download.record_whole_file(layout, file, matches) catch _ { return 0 }  // A refusal has no plan.
  memory_for_plan(layout, download)
}

// Each part has a line at most, as a piece's `fetch` stands in for a part that gets no advice.
fn memory_for_plan(layout: Layout, download: Download) -> Int {
  memory_per_line * layout.count_parts_in(download.wanted_or_verified(layout))
}
