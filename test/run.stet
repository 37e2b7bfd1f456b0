// Runs the built server on real sockets and files, at the largest number of files and pieces, and
// at the largest piece size. Then crowds ask for the largest replies, with too little memory for
// all of them at once.
import codec
import io
import sha256
import ./driver {
  ask, ask_for_lines, check, fetch, in_crowd, make_most_files, member_count, read_line, select_all,
  select_all_in_reverse, skip_listing, with_server,
}

// Each step makes all the progress that it relies on, and would pass on new data. Steps that share
// a data folder do so to have the later ones restart on what a large download has saved.
fn main() {
  many = make_most_files()
  try_most_files_and_pieces(many, "small-pieces-data")
  try_crowds_on_most_files(many, "small-pieces-data")
  try_crowd_of_checks(many, "small-pieces-data")
  try_having_file_with_most_pieces(many, "small-pieces-data")

  try_crowd_on_piece_with_most_files(many, "one-piece-data")
  try_crowd_on_most_moves(many, "one-piece-data")

  large = make_large_talk()
  try_largest_pieces(large, "large-data")
  try_crowd_on_largest_pieces(large, "large-data")

  try_crowd_on_long_paths()
  try_small_server_on_most_files(many)
  try_small_server_on_long_paths()
}

fn try_most_files_and_pieces(many: Path, data: Str) {
  with_server(many, 4, data, session: client => {
    check(ask_for_lines(edit client, "FILES").size == 100_000, "every file is listed")

    plan = ask_for_lines(edit client, select_all_in_reverse())
    check(plan.size == 1 << 18 and Set.of(plan).size == plan.size, "each piece is scheduled once")
    check(plan[0] == "fetch 74999", "the preferred file comes first")
    check(fetch(edit client, 74_999) == "czzz", "a piece straddles two files")
    check(fetch(edit client, 74_998) == "bcab", "a file straddles two pieces")

    status = ask_for_lines(edit client, "STATUS")
    check(
      status.filter(line => line.starts_with("complete")) == ["complete 99998 2 2"],
      "one file is complete",
    )

    scraps = ask_for_lines(edit client, "SELECT")
    check(
      scraps == [
        "discard 74998 99997 1 2",
        "discard 74998 99998 0 2",
        "discard 74999 99998 2 1",
        "discard 74999 99999 0 3",
      ],
      "both pieces are discarded",
    )
    every_piece = List.filled_by(1 << 18, piece => "{piece}").join(" ")
    check(ask(edit client, "DISCARD {every_piece}") == "OK", "one line can name every piece")
    check(ask(edit client, "PLAN") == "OK 0", "nothing is left")
  })
}

fn talk() -> List<u8> { List.filled_by(40 << 20, at => u8(at % 251)) }

// Returns a folder that has the talk between two small files.
fn make_large_talk() -> Path {
  io.make_folders("large/day-1")
  io.save("large/about", "before", durable: false)
  io.save("large/day-1/talk", talk(), durable: false)
  io.save("large/slides", "after", durable: false)
  "large"
}

fn try_largest_pieces(large: Path, data: Str) {
  with_server(large, 16 << 20, data, session: client => {
    plan = ask_for_lines(edit client, "SELECT 1")
    check(
      plan == ["fetch 0", "fetch 1", "fetch 2", "await 0 0 0 6", "await 2 2 0 5"],
      "the plan has both neighbors",
    )

    var received = List<u8>()
    for piece in 0..3 { received.append(fetch(edit client, piece)) }

    check(received == concat(["before", talk(), "after"]), "the talk arrives between its scraps")
    check(ask_for_lines(edit client, "STATUS") == ["complete 1 3 3"], "only the talk is complete")
  })
}

fn try_crowds_on_most_files(many: Path, data: Str) {
  with_server(many, 4, data, memory: "256M", session: client => {
    every_piece = List.filled_by(1 << 18, piece => "{piece}").join(" ")
    in_crowd(
      member_count,
      _ => "DISCARD {every_piece}",
      are_different_members: true,
      read_reply: member => {
        check(read_line(edit member) == "OK", "each member's longest line is read")
      },
    )

    _ = ask_for_lines(edit client, select_all())
    in_crowd(60, _ => select_all(), read_reply: member => skip_listing(edit member, 1 << 18))
    in_crowd(60, _ => "PLAN", read_reply: member => skip_listing(edit member, 1 << 18))
    in_crowd(60, _ => "FILES", read_reply: member => skip_listing(edit member, 100_000))
  })
}

// These replies are tiny, but each check holds a large download until it's saved.
fn try_crowd_of_checks(many: Path, data: Str) {
  with_server(many, 4, data, memory: "256M", session: client => {
    for request in [select_all(), select_all_in_reverse()] {
      _ = ask_for_lines(edit client, request)
    }

    digest = codec.hex(sha256.sha256("zzzz"))
    in_crowd(
      200,
      i => "VERIFY {200_000 + i} {digest}",
      read_reply: member => skip_listing(edit member, 0),
    )
  })
}

// The last file has 187,145 pieces, and shares only the first of them.
fn try_having_file_with_most_pieces(many: Path, data: Str) {
  have = "HAVE 99999 {codec.hex(sha256.sha256(io.read("{many}/last")))}"
  with_server(many, 4, data, memory: "256M", session: client => {
    _ = ask_for_lines(edit client, select_all())
    in_crowd(60, _ => have, read_reply: member => skip_listing(edit member, 75_000))
    check(
      ask_for_lines(edit client, "STATUS").last() == "incomplete 99999 187144 187145",
      "only the shared piece is missing",
    )

    _ = fetch(edit client, 74_999)
    check(
      ask_for_lines(edit client, "STATUS").last() == "complete 99999 187145 187145",
      "one piece finishes the file",
    )
  })
}

fn try_crowd_on_largest_pieces(large: Path, data: Str) {
  with_server(large, 16 << 20, data, memory: "256M", session: client => {
    _ = ask_for_lines(edit client, "SELECT 1")
    in_crowd(30, _ => "GET 0", read_reply: member => {
      check(read_line(edit member) == "OK {16 << 20}", "a piece is sent")
      for _ in 0..256 { _ = member.read_exact(64 << 10) }
    })
  })
}

// One piece holds all 100,000 files, and so finishes them all.
fn try_crowd_on_piece_with_most_files(many: Path, data: Str) {
  with_server(many, 1 << 20, data, memory: "256M", session: client => {
    _ = ask_for_lines(edit client, select_all())
    digest = codec.hex(sha256.sha256(fetch(edit client, 0)))
    in_crowd(
      200,
      _ => "VERIFY 0 {digest}",
      read_reply: member => skip_listing(edit member, 100_000),
    )
  })
}

// A piece with all 100,000 files is verified, and they're dropped and chosen again, so each has a
// part to move.
fn try_crowd_on_most_moves(many: Path, data: Str) {
  with_server(many, 1 << 20, data, memory: "256M", session: client => {
    _ = ask_for_lines(edit client, select_all())
    verify = "VERIFY 0 {codec.hex(sha256.sha256(fetch(edit client, 0)))}"
    for request in ["SELECT", select_all()] { _ = ask_for_lines(edit client, request) }

    to_reuse = ask_for_lines(edit client, verify)
    check(to_reuse.count(line => line.starts_with("reuse")) == 100_000, "every part is to be moved")
    in_crowd(60, _ => verify, read_reply: member => skip_listing(edit member, 100_000))

    moved = "MOVED {List.filled_by(100_000, file => "0 {file}").join(" ")}"
    in_crowd(30, _ => moved, read_reply: member => skip_listing(edit member, 100_000))
    check(ask(edit client, "PLAN") == "OK 0", "nothing is left to move")

    longest = "MOVED{" 0 0".repeat(((2 << 20) - 5) / 4)}"
    check(ask_for_lines(edit client, longest) == ["complete 0"], "a line can be full of moves")
  })
}

// Each path has over 900 bytes, and three times as many once it's encoded.
fn try_crowd_on_long_paths() {
  name = "é".repeat(115)
  folder: Path = "long/{name}/{name}/{name}/{name}"
  io.make_folders(folder)
  for file in 0..5_000 { io.save("{folder}/{file}", "x", durable: false) }

  with_server("long", 4, "long-data", memory: "256M", session: _ => {
    in_crowd(40, _ => "FILES", read_reply: member => skip_listing(edit member, 5_000))
  })
}

fn try_small_server_on_most_files(many: Path) {
  with_server(many, 8, "small-server-data", memory: "64M", session: client => {
    plan: List<Text> = ["fetch 0", "await 0 1 0 3", "await 0 2 0 2"]
    check(ask_for_lines(edit client, "SELECT 0") == plan, "a member can choose one file of many")
    check(ask_for_lines(edit client, "PLAN") == plan, "a member can read a short plan")
    check(ask_for_lines(edit client, "STATUS") == ["incomplete 0 0 1"], "STATUS has one line")
    have = "HAVE 0 {codec.hex(sha256.sha256("abc"))}"
    check(ask_for_lines(edit client, have) == plan, "a member can have one file of many")
  })
}

// These paths take 5 MB in all, and encoding doesn't add to that.
fn try_small_server_on_long_paths() {
  name = "e".repeat(240)
  folder: Path = "plain/{name}/{name}/{name}/{name}"
  io.make_folders(folder)
  for file in 0..5_000 { io.save("{folder}/{file}", "", durable: false) }

  with_server("plain", 4, "plain-data", memory: "64M", session: client => {
    check(ask_for_lines(edit client, "FILES").size == 5_000, "long paths are listed")
  })
}
