// test/run.stet shows that a crowd is answered. These replies are too small for that, so this only
// checks that room is asked for in proportion to each.
import system { FakeDisk }
import ./collection

fn disk_with_files() -> FakeDisk {
  var disk = FakeDisk.new()
  for file in 0..50 { disk.files["set/{"é".repeat(100)}{file}"] = copy "abc".bytes }

  disk
}

test "a request asks for at least twice the memory that its reply takes"
    with Fs, Disk, FileInfo, FileControl = disk_with_files() {
  published = collection.open("set", each(1, 150))
  layout = published.layout
  var download = Download {}
  download.select(layout, List.filled_by(50, file => file))
  plan = replies.plan(layout, download)
  download.record_check(layout, 0, true)

  (request, size) = match each(0..6) {
    0 => (Request.files, replies.files(published).size)
    1 => (Request.plan, plan.size)
    2 => (Request.change(:select(download.ranking())), plan.size)
    3 => (Request.status, replies.status(download.status(layout)).size)
    4 => (Request.get(0), published.read_piece(0).size)
    else => (Request.change(:verify(0, [])), replies.finished(download.finished_by(layout, 0)).size)
  }

  expect memory_needed(published, request) >= 2 * size
}
