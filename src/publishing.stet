// What a start reads from the store and saves in it. starting.stet has the order of its steps.
part of state

// Whose downloads a start forgets for good.
pub type Forgetting = nobody | all_but(members: Set<Text>)

// Fails if these files may not become the current edition. Once anyone has chosen a file, other
// files give their numbers another meaning, so the owner has to ask for that.
pub fn check_may_publish(scan: Scan, allows_new_edition: Bool) {
  database.state().check_may_publish(scan, allows_new_edition)
}

fn State.check_may_publish(self, scan: Scan, allows_new_edition: Bool) {
  if @selections.size() == 0 or @fingerprint == scan.fingerprint { return }
  if scan.paths.is_empty() {
    fail config.exit_error(
      2,
      "the collection is empty, and upgrading to it would wipe members' progress: check that its disk is mounted",
    )
  }

  if not @editions.has(@fingerprint) {
    fail config.exit_error(
      2,
      "the files or the piece size have changed, and this data needs one start on its own files before a new edition: restore them, and start once",
    )
  }

  if not allows_new_edition {
    fail config.exit_error(
      2,
      "the files or the piece size have changed: restore them, publish them with --new-edition, or use a new --data folder",
    )
  }
}

pub fn has_edition(fingerprint: Str) -> Bool { database.state().editions.has(fingerprint) }

// Makes the scan the current edition and forgets members, in one change. `unsaved` is its list of
// files, if the store lacks that. Returns how many members were forgotten.
// It asks `check_may_publish` for itself, so that no caller can save a start that should be
// refused.
pub fn save_start(
  scan: Scan,
  unsaved: Edition?,
  allows_new_edition: Bool,
  forgetting: Forgetting,
) -> Size {
  database.change(rules.no_caller(), (state, tx) => {
    claim succeeds
      == ((old state).selections.size() == 0
        or (old state).fingerprint == scan.fingerprint
        or (allows_new_edition
          and not scan.paths.is_empty()
          and (old state).editions.has((old state).fingerprint)))
    claim if succeeds { state.fingerprint == scan.fingerprint } else { identical(state, old state) }

    // Unless it's asked to forget, nobody's download changes.
    claim if forgetting is :nobody {
      identical(state.selections, (old state).selections)
        and identical(state.holdings, (old state).holdings)
    }

    // Nothing is left of a member who has departed, and nobody else loses anything.
    claim every member: Text {
      if forgetting is :all_but(members) and not members.has(member) {
        if succeeds { not state.knows(member) }
      } else {
        state.has_same_rows_as(old state, member) and state.keeps_edition_of(old state, member)
      }
    }

    state.check_may_publish(scan, allows_new_edition)
    if state.fingerprint != scan.fingerprint { state.switch_edition(scan.fingerprint) }
    if unsaved is some(edition) { state.editions.add(scan.fingerprint, edition) }
    :all_but(members) = forgetting else return 0
    tx.allow_when_full()  // This is the way out of a full store.
    state.forget_all_but(members)
  })
}

// Makes this the current edition. Everyone who has chosen a file stays on their own, and the old
// editions that nobody is on are dropped.
fn State.switch_edition(edit self, fingerprint: Str) {
  claim every member: Text { @keeps_edition_of(old self, member) }

  members = @selections.all().keys()
  for done, member in members {
    invariant every other: Text {
      @pinned.row(other)
        == if members[..done].has(other) {
          some((old self).edition_of(other))
        } else {
          (old self).pinned.row(other)
        }
    }

    @pinned.put(member, @edition_of(member))
  }

  @fingerprint = fingerprint
  @drop_unused_editions()
}

fn State.drop_unused_editions(edit self) {
  @editions.keep_only(@pinned.all().values() + [@fingerprint])
}

// Returns how many members it forgot.
fn State.forget_all_but(edit self, members: Set<Text>) -> Size {
  claim @fingerprint == old @fingerprint
  claim every member: Text {
    if members.has(member) {
      @has_same_rows_as(old self, member)
        and @pinned.row(member) == old @pinned.row(member)
        and @keeps_edition_of(old self, member)
    } else {
      not @knows(member)
    }
  }

  known = Set.of(@selections.all().keys() + @holdings.all().keys() + @pinned.all().keys())
  departed = known.difference(members)
  for member in departed {
    invariant every other: Text {
      if departed.has(other) and not _rest.has(other) {
        not @knows(other)
      } else {
        @has_same_rows_as(old self, other) and @pinned.row(other) == old @pinned.row(other)
      }
    }

    @selections.remove(member)
    @holdings.remove(member)
    @pinned.remove(member)
  }

  @drop_unused_editions()
  departed.size
}

// Whoever has chosen a file stays on their edition, which isn't forgotten.
spec fn State.keeps_edition_of(self, before: State, member: Text) -> Bool {
  own = before.edition_of(member)
  if before.selections.has(member) {
    @edition_of(member) == own and if before.editions.has(own) { @editions.has(own) }
  } else {
    @pinned.row(member) == before.pinned.row(member)
  }
}

pub fn current_edition() -> Edition {
  state = database.state()
  state.editions.get(state.fingerprint) else panic("the current edition has been saved")
}

// Compares the current edition with each one that a member is behind on. That takes megabytes, so
// it's done once, at the start, and not by requests.
pub fn compare_editions() -> Map<Text, Frozen<Gap>> {
  state = database.state()
  var gaps = Map<Text, Frozen<Gap>>()
  for fingerprint in state.pinned.all().values() {
    if fingerprint == state.fingerprint or gaps.has(fingerprint) { continue }
    gaps[fingerprint] = Frozen.of(
      Gap(
        state.editions.get(fingerprint) else panic("a member's edition is always kept"),
        current_edition(),
      )
    )
  }

  gaps
}
