// What members' requests read from the store and save in it.
part of state

// ## Members who are behind

pub fn is_behind(member: Str) -> Bool {
  claim any State.is_behind(_, owner) returned own { owner == member and own == result }

  database.state().is_behind(member)
}

// Returns none for a member who is on the current edition.
fn State.gap_of(self, collection: Collection, member: Str) -> Frozen<Gap>? {
  claim identical(
    result,
    if @is_behind(member) { collection.gaps.get(@edition_of(member)) } else { none },
  )

  if not @is_behind(member) { return none }
  collection.gaps.get(@edition_of(member)) else panic("nobody falls behind after the start")
}

pub fn gap_of(collection: Collection, member: Str) -> Frozen<Gap>? {
  claim any State.gap_of(_, _, owner) returned own { owner == member and identical(own, result) }

  database.state().gap_of(collection, member)
}

// ## Downloads

// Reads a member's rows, by the layout of the edition that they were saved in.
fn State.read_rows(self, layout: Layout, member: Str) -> Download {
  // Nothing that's saved for anyone else goes into it.
  claim identical(
    result,
    Download.from_rows(
      @selections.row(member) else Selection(),
      @holdings.row(member) else Holdings(),
      layout,
    ),
  )

  // Reading the selection in place copies no more of it than the download needs.
  @selections.read(member, row => Download.from_rows(row, @holdings_of(member), layout))
    else Download.from_rows(Selection(), @holdings_of(member), layout)
}

fn State.holdings_of(self, member: Str) -> Holdings { @holdings.get(member) else Holdings() }

fn State.download_of(self, collection: Collection, member: Str) -> Download fails Rejection {
  // A member's numbers are never taken for those of another edition.
  claim succeeds == ((@pinned.row(member) else @fingerprint) == @fingerprint)
  claim if fails { fails Rejection.wrong_edition }
  claim if succeeds { identical(result, @read_rows(collection.layout, member)) }

  if @is_behind(member) { fail Rejection.wrong_edition }
  @read_rows(collection.layout, member)
}

pub fn download_of(collection: Collection, member: Str) -> Download fails Rejection {
  claim if succeeds {
    any State.download_of(_, _, owner) returned own { owner == member and identical(own, result) }
  }

  database.state().download_of(collection, member)
}

// Makes a change to a member's download, and returns the download once that's on disk.
pub fn update(collection: Collection, member: Str, change: Change) -> Download {
  claim never uses saved_state.Store except [saved_state.Database.change]
  claim saved_state.Database.change.calls.size == 1

  database.change(rules.no_caller(), (state, _) => {
    // A change is refused only if the rules say so, and then nothing is saved.
    claim if fails { identical(state, old state) }
    claim if (old state).is_behind(member) {
      fails Rejection.wrong_edition
    } else {
      succeeds == change.is_allowed(collection, (old state).download_of(collection, member))
    }

    // What's saved is what was asked for, and what the member is told.
    claim if succeeds {
      saved = state.download_of(collection, member)
      saved.is_equivalent_to(collection.layout, result)
        and change.is_done(collection, saved)
        and change.does_no_harm(collection, (old state).download_of(collection, member), saved)
    }

    // Nobody else's download changes, and nobody's edition does.
    claim every other: Text { other == member or state.has_same_rows_as(old state, other) }

    claim identical(state, State {
      ..old state,
      selections: state.selections,
      holdings: state.holdings,
    })

    // The answer, or the refusal, depends on nobody else's download.
    claim if (old state).download_of(collection, member) returns before {
      if change.applied_to(before, collection) returns after {
        succeeds and identical(result, after)
      }
    }

    claim if (old state).download_of(collection, member) returns before {
      if change.applied_to(before, collection) fails reason { fails reason }
    }

    state.apply(collection, member, change)
  })
}

fn State.apply(edit self, collection: Collection, member: Str, change: Change) -> Download {
  after = change.applied_to(@download_of(collection, member), collection)
  @save(member, after)
  after
}

// Writes only the rows that differ.
fn State.save(edit self, member: Str, download: Download) {
  claim (@selections.row(member) else Selection()).records(download)
  claim (@holdings.row(member) else Holdings()).records(download)
  claim every other: Text { other == member or @has_same_rows_as(old self, other) }

  has_selection =
    @selections.read(member, row => row.records(download)) else Selection().records(download)
  if not has_selection { @selections.put(member, Selection.of(download)) }
  if not @holdings_of(member).records(download) { @holdings.put(member, Holdings.of(download)) }
}

// ## Upgrading

// What `upgrade` would leave a member with. This saves nothing.
pub fn download_if_upgraded(collection: Collection, member: Str) -> Download {
  claim any State.download_if_upgraded(_, _, owner) returned own {
    owner == member and identical(own, result)
  }

  database.state().download_if_upgraded(collection, member)
}

fn State.download_if_upgraded(self, collection: Collection, member: Str) -> Download {
  // It's made from the member's own rows, read by the edition that they were saved in.
  claim if @is_behind(member) {
    collection.gaps.get(@edition_of(member)) is some(gap)
      and result.is_upgrade_of(@read_rows(gap.old_layout, member), gap.value, collection.layout)
  } else {
    identical(result, @download_of(collection, member))
  }

  gap = @gap_of(collection, member) else return @read_rows(collection.layout, member)
  @read_rows(gap.old_layout, member).upgraded(gap.value, collection.layout)
}

// Moves a member to the current edition, and returns their download once that's on disk.
pub fn upgrade(collection: Collection, member: Str, fingerprint: Str) -> Download {
  claim never uses saved_state.Store except [saved_state.Database.change]
  claim saved_state.Database.change.calls.size == 1

  database.change(rules.no_caller(), (state, _) => {
    claim succeeds == (fingerprint == (old state).fingerprint)

    // A refusal changes nothing, and nor does a repeat.
    claim if fails or not (old state).is_behind(member) { identical(state, old state) }

    // The member is now on the current edition, and what's saved is what they're told.
    claim if succeeds {
      not state.is_behind(member)
        and identical(result, (old state).download_if_upgraded(collection, member))
        and state.download_of(collection, member).is_equivalent_to(collection.layout, result)
    }

    // Nobody else's download or edition changes.
    claim state.fingerprint == (old state).fingerprint
      and identical(state.editions, (old state).editions)
    claim every other: Text {
      other == member
        or (state.has_same_rows_as(old state, other)
          and state.edition_of(other) == (old state).edition_of(other))
    }

    if fingerprint != state.fingerprint { fail Rejection.wrong_edition }
    download = state.download_if_upgraded(collection, member)
    if state.is_behind(member) {
      state.save(member, download)
      state.pinned.remove(member)
    }

    download
  })
}
