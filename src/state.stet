// What's saved: each member's download, and which collection its numbers refer to.
import server/config
import server/rules
import server/saved_state
import server/store
import ./catalog { Catalog }
import ./change { Change }
import ./collection { Collection }
import ./download { Download, Holdings, Selection }

// A download takes two rows, so that verifying a piece doesn't write a long ranking again.
pub type State {
  fingerprint: Text = "",
  selections: store.Table<Text, Selection> = store.Table(),
  holdings: store.Table<Text, Holdings> = store.Table(),
  editions: Catalog = Catalog(),
}

pub State is store.Tables

pub State is saved_state.Stored {
  fn rules(before: State, after: State, edit tx: saved_state.Tx) {
    is_fixed = before.selections.size() == 0 or after.fingerprint == before.fingerprint
    kept = tx.keeps_rule("the collection stays the same once anyone has chosen from it", is_fixed)
    proved require kept
  }
}

pub const database = saved_state.Database<State>.new()

// Fails if the saved downloads are of another collection, where the same numbers mean other bytes.
pub fn bind_to_collection(collection: Collection) {
  fingerprint = collection.fingerprint
  unsaved = if database.state().editions.has(fingerprint) {
    none
  } else {
    collection.read_edition()
  }

  database.change(rules.no_caller(), (state, _) => {
    claim succeeds == ((old state).selections.size() == 0 or (old state).fingerprint == fingerprint)
    claim if succeeds {
      identical(state, State { ..old state, fingerprint, editions: state.editions })
    }

    if state.selections.size() > 0 and state.fingerprint != fingerprint {
      fail config.exit_error(
        2,
        "the files or the piece size have changed: restore them, or use a new --data folder",
      )
    }

    state.fingerprint = fingerprint
    if unsaved is some(edition) { state.editions.add(fingerprint, edition) }
  })
}

fn State.rows_of(self, member: Str) -> Download {
  // Nothing that's saved for anyone else goes into it.
  claim identical(result.selection, @selections.row(member) else Selection())
  claim identical(result.holdings, @holdings.row(member) else Holdings())

  Download {
    selection: @selections.get(member) else Selection(),
    holdings: @holdings.get(member) else Holdings(),
  }
}

// Old rows are migrated each time that they're read, until the member's next change is saved.
fn State.download_of(self, collection: Collection, member: Str) -> Download {
  // The migration brings in nobody else's rows either.
  claim identical(result, @rows_of(member).migrated(collection.layout))

  @rows_of(member).migrated(collection.layout)
}

pub fn download_of(collection: Collection, member: Str) -> Download {
  claim any State.download_of(_, _, owner) returned own {
    owner == member and identical(own, result)
  }

  database.state().download_of(collection, member)
}

// Makes a change to a member's download, and returns the download once that's on disk.
pub fn update(collection: Collection, member: Str, change: Change) -> Download {
  claim never uses saved_state.Store except [saved_state.Database.change]
  claim saved_state.Database.change.calls.size == 1

  database.change(rules.no_caller(), (state, _) => {
    // A change is refused only if the rules say so, and then nothing is saved.
    claim if fails { identical(state, old state) }
    claim succeeds
      == change.is_allowed(collection.layout, (old state).download_of(collection, member))

    // What's saved is what was asked for, and what the member is told.
    claim if succeeds {
      saved = state.download_of(collection, member)
      saved.is_equivalent_to(collection.layout, result)
        and change.is_done(collection, saved)
        and change.does_no_harm(collection, (old state).download_of(collection, member), saved)
    }

    // Nobody else's download changes.
    claim every other: Text {
      other == member or identical(state.rows_of(other), (old state).rows_of(other))
    }

    // The answer, or the refusal, depends on nobody else's download.
    claim if change.applied_to(
      (old state).download_of(collection, member),
      collection,
    ) returns after {
      succeeds and identical(result, after)
    }

    claim if change.applied_to(
      (old state).download_of(collection, member),
      collection,
    ) fails reason {
      fails reason
    }

    state.apply(collection, member, change)
  })
}

fn State.apply(edit self, collection: Collection, member: Str, change: Change) -> Download {
  after = change.applied_to(@download_of(collection, member), collection)
  @save(member, after)
  after
}

// Writes only the rows that differ.
fn State.save(edit self, member: Str, download: Download) {
  claim identical(@rows_of(member).selection, download.selection)
  claim @rows_of(member).holdings.is_same_as(download.holdings)
  claim every other: Text {
    other == member or identical(@rows_of(other), old @rows_of(other))
  }

  before = @rows_of(member)
  if download.selection != before.selection { @selections.put(member, download.selection) }
  if not download.holdings.is_same_as(before.holdings) { @holdings.put(member, download.holdings) }
}
