// A server that delivers chosen files from a collection that's checked in fixed pieces. README.md
// has its protocol.
import cli
import io
import net
import system
import tasks
import server/config
import server/listener
import server/saved_state
import ./collection { Collection }
import ./layout { PieceSize }
import ./protocol
import ./starting
import ./state { Forgetting, database }
import ./talk

// Nothing is saved but by these three, so their claims cover every request, and any that's added.
claim never uses saved_state.Database.change except [
  state.update,
  state.upgrade,
  starting.open_collection,
]

// Only a start makes a collection, so each one has its own edition's files and gaps.
claim never uses Collection.new except [starting.open_collection]

// A connection changes only what its latest line asked to.
claim before state.update(_, _, change) inside talk.handle_connection {
  last protocol.parse returned :on_download(:change(asked)) and asked == change
}

claim before state.upgrade(_, _, fingerprint) inside talk.handle_connection {
  last protocol.parse returned :upgrade(asked) and asked == fingerprint
}

// No member is served until this collection has been saved as the current edition.
claim before serve(_, published, _) {
  any state.save_start(saved, _, _, _) returned _ { saved.fingerprint == published.fingerprint }
}

// Nobody is forgotten without the flag, and nobody who is in MEMBERS ever is.
claim before state.save_start(_, _, _, forgetting) {
  if forgetting is :all_but(kept) {
    (any cli.read<Options>(_, _, _, _, _) returned options { options.forget_departed })
      and any config.Tokens.names(_) returned names {
        every name in names { kept.has(name) }
      }
  }
}

data Options is cli.Cli {
  listen: net.Address,              // where members connect
  collection: cli.File,             // the folder of files to publish
  piece_size: PieceSize = 1 << 20,  // in bytes
  data: cli.File?,                  // the folder for members' progress (data by default)
  new_edition: Bool = false,        // publish other files or another piece size than last time
  forget_departed: Bool = false,    // forget for good everyone who isn't in MEMBERS
}

fn serve(address: net.Address, published: Collection, members: config.Tokens) {
  has_listened = listener.serve(
    address.host,
    address.port,
    talk.options,
    port => Console.line("listening on {address.line_with_port(port)}"),
    connection => talk.handle_connection(edit connection, published, members),
    talk.send_goodbye,
  )
  if not has_listened { tasks.quit(1) }
}

fn main() {
  system.private_file_modes()
  options = cli.read<Options>("somefiles")
  members = config.tokens_from_env("MEMBERS")
  data: Path = options.data?.path() else "data"
  if io.is_within(data, options.collection.path()) {
    fail config.exit_error(2, "--data is inside --collection, where it would be published")
  }

  forgetting: Forgetting = if options.forget_departed {
    :all_but(Set.of(members.names()))
  } else {
    :nobody
  }

  // An edition is saved in one change, whatever the length of its paths.
  store_options = saved_state.Options { max_change_bytes: system.no_limit }
  with saved_state.Store = database.open_in(data, store_options) {
    published = starting.open_collection(
      options.collection.path(),
      options.piece_size,
      options.new_edition,
      forgetting,
    )
    database.upkeep().run(() => serve(options.listen, published, members))
  }
}
