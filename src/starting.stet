// What a start does before it listens, step by step.
import server/config
import server/saved_state
import ./collection { Collection, Scan }
import ./layout { PieceSize }
import ./state { Forgetting }

// Makes the folder's files the current edition, and returns them ready to serve. A start that's
// refused fails before it has saved anything.
pub fn open_collection(
  folder: Path,
  piece_size: PieceSize,
  allows_new_edition: Bool,
  forgetting: Forgetting,
) -> Collection {
  claim saved_state.Database.change.calls.size <= 1

  // Nothing is saved unless the folder was found unchanged after the last of its reads.
  claim before saved_state.Database.change(_, _, _) { last Scan.find_changed_path returned none }
  claim before Scan.read_edition(_) { Scan.find_changed_path never called }

  // 1. List the files, and hash their pieces.
  scan = Scan.of(folder, piece_size)

  // 2. Stop here if these files may not replace the current edition, before reading them again.
  state.check_may_publish(scan, allows_new_edition)

  // 3. Hash each file, unless an earlier start has saved this edition.
  unsaved = if state.has_edition(scan.fingerprint) { none } else { scan.read_edition() }

  // 4. See that no copy into the folder was under way during those reads.
  check_is_unchanged(scan)

  // 5. Publish the edition and forget departed members, in one change.
  forgotten = state.save_start(scan, unsaved, allows_new_edition, forgetting)
  if forgetting is :all_but(_) { Log.line("forgot {forgotten} departed members") }

  // 6. Work out what an upgrade takes, for each edition that a member is behind on.
  gaps = state.compare_editions()

  Collection(scan, state.current_edition(), gaps)
}

fn check_is_unchanged(scan: Scan) {
  path = scan.find_changed_path() else return
  fail config.exit_error(
    2,
    "the file {path} was added, removed or resized while the collection was being read: let any copy finish, and start again",
  )
}
