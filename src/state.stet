// What's saved: each member's download, and which collection its numbers refer to.
import server/config
import server/rules
import server/saved_state
import server/store
import ./download { Download, Holdings, Selection }
import ./rejection { Rejection }

// A download takes two rows, so that verifying a piece doesn't write a long ranking again.
pub type State {
  fingerprint: Text = "",
  selections: store.Table<Text, Selection> = store.Table(),
  holdings: store.Table<Text, Holdings> = store.Table(),
}

pub State is store.Tables

pub State is saved_state.Stored {
  fn rules(before: State, after: State, edit tx: saved_state.Tx) {
    is_fixed = before.selections.size() == 0 or after.fingerprint == before.fingerprint
    tx.guard_rule("the collection stays the same once anyone has chosen from it", is_fixed)
  }
}

pub const database = saved_state.Database<State>.new()

// Fails if the saved downloads are of another collection, where the same numbers mean other bytes.
pub fn bind_to_collection(fingerprint: Str) {
  database.change(rules.no_caller(), (state, _) => {
    if state.selections.size() > 0 and state.fingerprint != fingerprint {
      fail config.exit_error(
        2,
        "the files or the piece size have changed: restore them, or use a new --data folder",
      )
    }

    state.fingerprint = fingerprint
  })
}

fn State.download_of(self, member: Str) -> Download {
  Download {
    selection: @selections.get(member) else Selection(),
    holdings: @holdings.get(member) else Holdings(),
  }
}

pub fn download_of(member: Str) -> Download { database.state().download_of(member) }

// Edits a member's download as one change, and returns it once that's on disk.
pub fn update(member: Str, apply: pure fn(edit Download) fails Rejection uses nothing) -> Download {
  database.change(rules.no_caller(), (state, _) => {
    before = state.download_of(member)
    var after = copy before
    apply(edit after)
    if after.selection != before.selection { state.selections.put(member, after.selection) }
    if after.holdings != before.holdings { state.holdings.put(member, after.holdings) }
    after
  })
}
