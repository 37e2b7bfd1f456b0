// What's saved: each member's download, and which edition its numbers refer to.
import server/config
import server/rules
import server/saved_state
import server/store
import ./catalog { Catalog }
import ./change { Change }
import ./collection { Collection, Scan }
import ./download { Download, Holdings, Selection }
import ./edition { Edition, Gap }
import ./layout { Layout }
import ./rejection { Rejection }

pub type State {
  fingerprint: Text = "",  // This is the current edition's.
  // Everyone who has ever chosen a file has a row here until they're forgotten, and nobody else.
  selections: store.Table<Text, Selection> = store.Table(),
  holdings: store.Table<Text, Holdings> = store.Table(),
  editions: Catalog = Catalog(),
  // The edition that a new one left each member on. Anyone else is on the current one.
  pinned: store.Table<Text, Text> = store.Table(),
}

pub State is store.Tables

pub State is saved_state.Stored {
  fn rules(before: State, after: State, edit tx: saved_state.Tx) {
    nobody_moves = after.fingerprint == before.fingerprint
      or before.selections.all()
        .keys()
        .all(
          member => after.edition_of(member) == before.edition_of(member) or not after.knows(member)
        )
    kept =
      tx.keeps_rule("a new edition leaves whoever has chosen a file on their own", nobody_moves)
    proved require kept
  }
}

pub const database = saved_state.Database<State>.new()

// ## Editions

fn State.edition_of(self, member: Str) -> Text { @pinned.get(member) else @fingerprint }

fn State.knows(self, member: Str) -> Bool {
  @selections.has(member) or @holdings.has(member) or @pinned.has(member)
}

fn State.is_behind(self, member: Str) -> Bool { @edition_of(member) != @fingerprint }

pub fn is_behind(member: Str) -> Bool {
  claim any State.is_behind(_, owner) returned own { owner == member and own == result }

  database.state().is_behind(member)
}

pub fn current_edition() -> Edition {
  state = database.state()
  state.editions.get(state.fingerprint) else panic("the current edition has been saved")
}

// Compares the current edition with each one that a member is behind on. That takes megabytes, so
// it's done once, at the start, and not by requests.
pub fn compare_editions() -> Map<Text, Frozen<Gap>> {
  state = database.state()
  var gaps = Map<Text, Frozen<Gap>>()
  for fingerprint in state.pinned.all().values() {
    if fingerprint == state.fingerprint or gaps.has(fingerprint) { continue }
    gaps[fingerprint] = Frozen.of(
      Gap(
        state.editions.get(fingerprint) else panic("a member's edition is always kept"),
        current_edition(),
      )
    )
  }

  gaps
}

// Returns none for a member who is on the current edition.
fn State.gap_of(self, collection: Collection, member: Str) -> Frozen<Gap>? {
  claim identical(
    result,
    if @is_behind(member) { collection.gaps.get(@edition_of(member)) } else { none },
  )

  if not @is_behind(member) { return none }
  collection.gaps.get(@edition_of(member)) else panic("nobody falls behind after the start")
}

pub fn gap_of(collection: Collection, member: Str) -> Frozen<Gap>? {
  claim any State.gap_of(_, _, owner) returned own { owner == member and identical(own, result) }

  database.state().gap_of(collection, member)
}

// Makes this collection the current edition. If that would leave the saved downloads with another,
// where the same numbers mean other bytes, it fails unless `allows_new_edition`.
// If it's given `remaining`, the same change forgets every other member. Returns how many that was.
pub fn bind_to_collection(
  scan: Scan,
  allows_new_edition: Bool,
  remaining: Set<Text>? = none,
) -> Size {
  claim saved_state.Database.change.calls.size <= 1

  // Nothing is saved unless the folder was found unchanged after the last of its reads.
  claim before saved_state.Database.change(_, _, _) { last Scan.find_changed_path returned none }

  claim before Scan.read_edition(_) { Scan.find_changed_path never called }

  // The files are read again only for an edition that's going to be saved.
  database.state().check_start(scan, allows_new_edition)
  is_saved = database.state().editions.has(scan.fingerprint)
  unsaved = if is_saved { none } else { scan.read_edition() }
  if scan.find_changed_path() is some(path) {
    fail config.exit_error(
      2,
      "the file {path} was added, removed or resized while the collection was being read: let any copy finish, and start again",
    )
  }

  database.change(rules.no_caller(), (state, tx) => {
    claim succeeds
      == ((old state).selections.size() == 0
        or (old state).fingerprint == scan.fingerprint
        or (allows_new_edition
          and not scan.paths.is_empty()
          and (old state).editions.has((old state).fingerprint)))
    claim if succeeds { state.fingerprint == scan.fingerprint } else { identical(state, old state) }

    // Unless it's asked to forget, nobody's download changes.
    claim if remaining is none {
      identical(state.selections, (old state).selections)
        and identical(state.holdings, (old state).holdings)
    }

    // Nothing is left of a member who has departed, and nobody else loses anything.
    claim every member: Text {
      if remaining is some(members) and not members.has(member) {
        if succeeds { not state.knows(member) }
      } else {
        state.has_same_rows_as(old state, member) and state.keeps_edition_of(old state, member)
      }
    }

    state.check_start(scan, allows_new_edition)
    if state.fingerprint != scan.fingerprint { state.publish(scan.fingerprint) }
    if unsaved is some(edition) { state.editions.add(scan.fingerprint, edition) }
    members = remaining else return 0
    tx.allow_when_full()  // This is the way out of a full store.
    state.forget_all_but(members)
  })
}

fn State.check_start(self, scan: Scan, allows_new_edition: Bool) {
  if @selections.size() == 0 or @fingerprint == scan.fingerprint { return }
  if scan.paths.is_empty() {
    fail config.exit_error(
      2,
      "the collection is empty, and upgrading to it would wipe members' progress: check that its disk is mounted",
    )
  }

  if not @editions.has(@fingerprint) {
    fail config.exit_error(
      2,
      "the files or the piece size have changed, and this data needs one start on its own files before a new edition: restore them, and start once",
    )
  }

  if not allows_new_edition {
    fail config.exit_error(
      2,
      "the files or the piece size have changed: restore them, publish them with --new-edition, or use a new --data folder",
    )
  }
}

// Leaves everyone who has chosen a file on their edition, and forgets those that nobody is on.
fn State.publish(edit self, fingerprint: Str) {
  claim every member: Text { @keeps_edition_of(old self, member) }

  members = @selections.all().keys()
  for done, member in members {
    invariant every other: Text {
      @pinned.row(other)
        == if members[..done].has(other) {
          some((old self).edition_of(other))
        } else {
          (old self).pinned.row(other)
        }
    }

    @pinned.put(member, @edition_of(member))
  }

  @fingerprint = fingerprint
  @forget_unused_editions()
}

fn State.forget_unused_editions(edit self) {
  @editions.keep_only(@pinned.all().values() + [@fingerprint])
}

// Returns how many members it forgot.
fn State.forget_all_but(edit self, members: Set<Text>) -> Size {
  claim @fingerprint == old @fingerprint
  claim every member: Text {
    if members.has(member) {
      @has_same_rows_as(old self, member)
        and @pinned.row(member) == old @pinned.row(member)
        and @keeps_edition_of(old self, member)
    } else {
      not @knows(member)
    }
  }

  known = Set.of(@selections.all().keys() + @holdings.all().keys() + @pinned.all().keys())
  departed = known.difference(members)
  for member in departed {
    invariant every other: Text {
      if departed.has(other) and not _rest.has(other) {
        not @knows(other)
      } else {
        @has_same_rows_as(old self, other) and @pinned.row(other) == old @pinned.row(other)
      }
    }

    @selections.remove(member)
    @holdings.remove(member)
    @pinned.remove(member)
  }

  @forget_unused_editions()
  departed.size
}

// Whoever has chosen a file stays on their edition, which isn't forgotten.
spec fn State.keeps_edition_of(self, before: State, member: Text) -> Bool {
  own = before.edition_of(member)
  if before.selections.has(member) {
    @edition_of(member) == own and if before.editions.has(own) { @editions.has(own) }
  } else {
    @pinned.row(member) == before.pinned.row(member)
  }
}

spec fn State.has_same_rows_as(self, before: State, member: Text) -> Bool {
  identical(@selections.row(member), before.selections.row(member))
    and identical(@holdings.row(member), before.holdings.row(member))
}

// ## Downloads

// Reads a member's rows, by the layout of the edition that they were saved in.
fn State.read_rows(self, layout: Layout, member: Str) -> Download {
  // Nothing that's saved for anyone else goes into it.
  claim identical(
    result,
    Download.from_rows(
      @selections.row(member) else Selection(),
      @holdings.row(member) else Holdings(),
      layout,
    ),
  )

  // Reading the selection in place copies no more of it than the download needs.
  @selections.read(member, row => Download.from_rows(row, @holdings_of(member), layout))
    else Download.from_rows(Selection(), @holdings_of(member), layout)
}

fn State.holdings_of(self, member: Str) -> Holdings { @holdings.get(member) else Holdings() }

fn State.download_of(self, collection: Collection, member: Str) -> Download fails Rejection {
  // A member's numbers are never taken for those of another edition.
  claim succeeds == ((@pinned.row(member) else @fingerprint) == @fingerprint)
  claim if fails { fails Rejection.wrong_edition }

  claim if succeeds { identical(result, @read_rows(collection.layout, member)) }

  if @is_behind(member) { fail Rejection.wrong_edition }
  @read_rows(collection.layout, member)
}

pub fn download_of(collection: Collection, member: Str) -> Download fails Rejection {
  claim if succeeds {
    any State.download_of(_, _, owner) returned own { owner == member and identical(own, result) }
  }

  database.state().download_of(collection, member)
}

// Makes a change to a member's download, and returns the download once that's on disk.
pub fn update(collection: Collection, member: Str, change: Change) -> Download {
  claim never uses saved_state.Store except [saved_state.Database.change]
  claim saved_state.Database.change.calls.size == 1

  database.change(rules.no_caller(), (state, _) => {
    // A change is refused only if the rules say so, and then nothing is saved.
    claim if fails { identical(state, old state) }
    claim if (old state).is_behind(member) {
      fails Rejection.wrong_edition
    } else {
      succeeds == change.is_allowed(collection, (old state).download_of(collection, member))
    }

    // What's saved is what was asked for, and what the member is told.
    claim if succeeds {
      saved = state.download_of(collection, member)
      saved.is_equivalent_to(collection.layout, result)
        and change.is_done(collection, saved)
        and change.does_no_harm(collection, (old state).download_of(collection, member), saved)
    }

    // Nobody else's download changes, and nobody's edition does.
    claim every other: Text { other == member or state.has_same_rows_as(old state, other) }

    claim identical(state, State {
      ..old state,
      selections: state.selections,
      holdings: state.holdings,
    })

    // The answer, or the refusal, depends on nobody else's download.
    claim if (old state).download_of(collection, member) returns before {
      if change.applied_to(before, collection) returns after {
        succeeds and identical(result, after)
      }
    }

    claim if (old state).download_of(collection, member) returns before {
      if change.applied_to(before, collection) fails reason { fails reason }
    }

    state.apply(collection, member, change)
  })
}

fn State.apply(edit self, collection: Collection, member: Str, change: Change) -> Download {
  after = change.applied_to(@download_of(collection, member), collection)
  @save(member, after)
  after
}

// Writes only the rows that differ.
fn State.save(edit self, member: Str, download: Download) {
  claim (@selections.row(member) else Selection()).records(download)
  claim (@holdings.row(member) else Holdings()).records(download)
  claim every other: Text { other == member or @has_same_rows_as(old self, other) }

  has_selection =
    @selections.read(member, row => row.records(download)) else Selection().records(download)
  if not has_selection { @selections.put(member, Selection.of(download)) }
  if not @holdings_of(member).records(download) { @holdings.put(member, Holdings.of(download)) }
}

// ## Upgrading

// What `upgrade` would leave a member with. This saves nothing.
pub fn download_if_upgraded(collection: Collection, member: Str) -> Download {
  claim any State.download_if_upgraded(_, _, owner) returned own {
    owner == member and identical(own, result)
  }

  database.state().download_if_upgraded(collection, member)
}

fn State.download_if_upgraded(self, collection: Collection, member: Str) -> Download {
  // It's made from the member's own rows, read by the edition that they were saved in.
  claim if @is_behind(member) {
    collection.gaps.get(@edition_of(member)) is some(gap)
      and result.is_upgrade_of(@read_rows(gap.old_layout, member), gap.value, collection.layout)
  } else {
    identical(result, @download_of(collection, member))
  }

  gap = @gap_of(collection, member) else return @read_rows(collection.layout, member)
  @read_rows(gap.old_layout, member).upgraded(gap.value, collection.layout)
}

// Moves a member to the current edition, and returns their download once that's on disk.
pub fn upgrade(collection: Collection, member: Str, fingerprint: Str) -> Download {
  claim never uses saved_state.Store except [saved_state.Database.change]
  claim saved_state.Database.change.calls.size == 1

  database.change(rules.no_caller(), (state, _) => {
    claim succeeds == (fingerprint == (old state).fingerprint)

    // A refusal changes nothing, and nor does a repeat.
    claim if fails or not (old state).is_behind(member) { identical(state, old state) }

    // The member is now on the current edition, and what's saved is what they're told.
    claim if succeeds {
      not state.is_behind(member)
        and identical(result, (old state).download_if_upgraded(collection, member))
        and state.download_of(collection, member).is_equivalent_to(collection.layout, result)
    }

    // Nobody else's download or edition changes.
    claim state.fingerprint == (old state).fingerprint
      and identical(state.editions, (old state).editions)
    claim every other: Text {
      other == member
        or (state.has_same_rows_as(old state, other)
          and state.edition_of(other) == (old state).edition_of(other))
    }

    if fingerprint != state.fingerprint { fail Rejection.wrong_edition }
    download = state.download_if_upgraded(collection, member)
    if state.is_behind(member) {
      state.save(member, download)
      state.pinned.remove(member)
    }

    download
  })
}
