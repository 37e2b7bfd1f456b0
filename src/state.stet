// What's saved: each member's download, and which edition its numbers refer to. A start changes
// this through publishing.stet, and requests do through progress.stet.
part progress, publishing

import server/config
import server/rules
import server/saved_state
import server/store
import ./catalog { Catalog }
import ./change { Change }
import ./collection { Collection, Scan }
import ./download { Download, Holdings, Selection }
import ./edition { Edition, Gap }
import ./layout { Layout }
import ./rejection { Rejection }

pub type State {
  fingerprint: Text = "",  // This is the current edition's.
  // Everyone who has ever chosen a file has a row here until they're forgotten, and nobody else.
  selections: store.Table<Text, Selection> = store.Table(),
  holdings: store.Table<Text, Holdings> = store.Table(),
  editions: Catalog = Catalog(),
  // The edition that a new one left each member on. Anyone else is on the current one.
  pinned: store.Table<Text, Text> = store.Table(),
}

pub State is store.Tables

pub State is saved_state.Stored {
  fn rules(before: State, after: State, edit tx: saved_state.Tx) {
    nobody_moves = after.fingerprint == before.fingerprint
      or before.selections.all()
        .keys()
        .all(
          member => after.edition_of(member) == before.edition_of(member) or not after.knows(member)
        )
    kept =
      tx.keeps_rule("a new edition leaves whoever has chosen a file on their own", nobody_moves)
    proved require kept
  }
}

pub const database = saved_state.Database<State>.new()

fn State.edition_of(self, member: Str) -> Text { @pinned.get(member) else @fingerprint }

fn State.knows(self, member: Str) -> Bool {
  @selections.has(member) or @holdings.has(member) or @pinned.has(member)
}

fn State.is_behind(self, member: Str) -> Bool { @edition_of(member) != @fingerprint }

spec fn State.has_same_rows_as(self, before: State, member: Text) -> Bool {
  identical(@selections.row(member), before.selections.row(member))
    and identical(@holdings.row(member), before.holdings.row(member))
}
