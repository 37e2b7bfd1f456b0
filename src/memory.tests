// test/run.stet shows that a crowd is answered. These check the memory that each request asks for.
import io
import sha256
import system { FakeDisk }
import tasks
import server/saved_state
import ./change { Change }
import ./commands { respond }
import ./download { Move }
import ./layout { PieceSize }
import ./starting

fn disk_with_files() -> FakeDisk {
  var disk = FakeDisk.new()
  for file in 0..50 { disk.files["set/{"é".repeat(100)}{file}"] = copy "abc".bytes }

  disk
}

fn publish(folder: Path, piece_size: PieceSize) -> Collection {
  starting.open_collection(folder, piece_size, allows_new_edition: true, forgetting: :nobody)
}

fn changing(take change: Change) -> Request { :on_download(:change(change)) }

test "a request asks for at least twice the memory that its reply takes"
    with Fs, Disk, FileInfo, FileControl = disk_with_files() {
  with saved_state.Store = state.database.open_in("data") {
    published = publish("set", each(1, 150))
    layout = published.layout
    var download = Download()
    download.select(layout, List.filled_by(50, file => file))
    plan = replies.plan(layout, download)
    download.record_check(layout, 0, true)

    moves = List.filled_by(50, file => Move { piece: 0, file })
    (request, size) = match each(0..7) {
      0 => (Request.files, replies.files(published).size)
      1 => (Request.on_download(:plan), plan.size)
      2 => (changing(:select(download.ranking)), plan.size)
      3 => (Request.on_download(:status), replies.status(download.status(layout)).size)
      4 => (Request.on_download(:get(0)), published.read_piece(0).size)
      5 => (changing(:moved(moves)), replies.finished(download.finished_among(layout, moves)).size)
      else => (changing(:verify(0, [])), replies.verified(layout, download, 0).size)
    }

    _ = state.update(published, "ann", :select(download.ranking))
    _ = state.update(published, "ann", :verify(0, sha256.sha256(published.read_piece(0))))
    expect memory_needed(published, "ann", request) >= 2 * size
  }
}

const file_count = 4_000
const unreserved = 64 << 10  // The listener lets any request have this much.

// Each of these collections makes some request take the most memory that it can.
table Shape       | file_size: Size | piece_size: PieceSize | name_size: Size {
  files_in_pieces | 3               | 2                     | 4
  files_in_one    | 3               | 1 << 20               | 4
  empty_files     | 0               | 4                     | 200
}

// Takes Ann through small and large selections, and every kind of request after each.
fn for_each_request(shape: Shape, visit: fn(Collection, Request)) {
  published = publish("set", shape.piece_size)
  file_digest = sha256.sha256(List.filled(shape.file_size, u8(0)))
  digest = sha256.sha256(List.filled(min(shape.piece_size, published.layout.total_size()), u8(0)))
  every_file: List<Size> = List.filled_by(file_count, file => file)
  rankings: List<List<Size>> = [[0], every_file, every_file.reversed(), [], [1]]
  moves = every_file.map(file => Move { piece: 0, file })
  for ranking in rankings {
    requests: List<DownloadRequest> = [
      :change(:select(ranking)),
      :get(0),
      :change(:verify(0, digest)),
      :plan,
      :status,
      :change(:moved(moves)),
      :change(:verify(0, digest)),
      :change(:have(0, file_digest)),
      :change(:have(0, [])),
      :change(:discard([])),
    ]
    for request in requests { visit(published, :on_download(request)) }

    for request in [Request.files, :info] { visit(published, request) }
  }
}

fn Shape.disk(self) -> FakeDisk {
  var disk = FakeDisk.new()
  for file in 0..file_count {
    disk.files["set/{"{file}".pad_start(@name_size, '0')}"] = List.filled(@file_size, u8(0))
  }

  disk
}

// A refusal counts as an empty reply.
fn reply_to(published: Collection, request: Request) -> List<u8> {
  respond(published, "ann", request) catch Rejection(reason) {
    expect reason is :not_wanted | :no_such_piece
      or (reason is :mismatch
        and request is :on_download(:change(:have(_, digest)))
        and digest.is_empty())
    []
  }
}

test "a request fits in the memory that it asks for" {
  shape = each(Shape.all)
  with Fs, Disk, FileInfo, FileControl = shape.disk() {
    with saved_state.Store = state.database.open_in("data") {
      for_each_request(shape, (published, request) => {
        memory = unreserved + memory_needed(published, "ann", request)
        _ = tasks.isolated(limits: tasks.Limits { memory }, () => reply_to(published, request))
      })
    }
  }
}

// If it asked for more, it could be refused by a server that has room for it.
test "a request asks for memory in proportion to its reply and the files that it involves" {
  shape = each(Shape.all)
  with Fs, Disk, FileInfo, FileControl = shape.disk() {
    with saved_state.Store = state.database.open_in("data") {
      for_each_request(shape, (published, request) => {
        download = state.download_of(published, "ann")
        needed = memory_needed(published, "ann", request)
        reply = reply_to(published, request)
        lines = reply.count(byte => byte == '\n')
        files = download.ranking.size + match request {
          :on_download(:change(:select(ranking))) => ranking.size
          :on_download(:get(piece)) => published.layout.parts_of(piece).size
          else => 0
        }

        expect needed <= unreserved + 4 * reply.size + 400 * (lines + files)
      })
    }
  }
}

// Has the member list their changes, upgrade, and repeat that.
fn check_memory_for_upgrade(published: Collection, member: Str) {
  upgrade = Request.upgrade(published.fingerprint)
  for request in [Request.changes, upgrade, upgrade] {
    needed = memory_needed(published, member, request)
    limits = tasks.Limits { memory: unreserved + needed }
    reply = tasks.isolated(limits: limits, () => respond(published, member, request))
    lines = reply.count(byte => byte == '\n')
    chosen = state.download_if_upgraded(published, member).ranking.size
    expect needed <= unreserved + 4 * reply.size + 400 * (lines + chosen) + 64 * file_count
  }
}

test "CHANGES and UPGRADE fit in the memory that they ask for, and ask in proportion" {
  set_time_limit(120s)
  shape = each(Shape.all)
  with Fs, Disk, FileInfo, FileControl = shape.disk() {
    io.make_folders("tiny")
    io.save("tiny/new", "x")
    with saved_state.Store = state.database.open_in("data") {
      var published = publish("set", shape.piece_size)

      // Every file is kept, then every file is removed, and then they're all added.
      for is_tiny in [false, true, false] {
        every_file: List<Size> = List.filled_by(published.layout.files.size, file => file)
        _ = respond(published, "ann", changing(:select([0])))
        _ = respond(published, "bob", changing(:select(every_file)))
        published = publish(if is_tiny { "tiny" } else { "set" }, shape.piece_size + 1)
        for member in ["ann", "bob"] { check_memory_for_upgrade(published, member) }
      }
    }
  }
}
