// Several members and connections use the real server, which has to agree with model.tests.
import tasks
import server/scenarios { close, kill, power_loss, start, stored_rows }
import ./model { Ask, Model, Revision, Shape, World, sample_world, with_numbers }
import ./scene {
  arguments, expect_refusal, listing, log_in, members, only, send, start_with, upgrade, verify,
  verify_bytes, verify_request, with_server,
}

with scenarios

// Each member has a connection of their own name, and Ann has a second one.
table Caller | member: Str {
  ann        | "ann"
  laptop     | "ann"
  bob        | "bob"
}

// What the model says that each member has. Neither's can depend on the other's.
data Models {
  ann: Model,
  bob: Model,
  stale: Set<Caller> = Set(),  // These logged in while behind, and haven't upgraded since.
}

fn Models.of(self, caller: Caller) -> edit Model {
  if caller is :bob { @bob } else { @ann }
}

fn Models.answer(edit self, caller: Caller, ask: Ask) -> Text {
  if @stale.has(caller) { "ERR wrong_edition" } else { @of(caller).answer(ask) }
}

fn Models.upgrade(edit self, caller: Caller) -> Text {
  @stale.swap_remove(caller)
  @of(caller).upgrade()
}

fn Models.reconnect(edit self, caller: Caller) {
  close(caller.name)
  log_in(caller.name, caller.member)
  if @of(caller).newer is none { @stale.swap_remove(caller) } else { @stale.add(caller) }
}

// Who is left out of MEMBERS for one start, and whether it has --forget-departed.
data Roster { absent: Caller? = none, forgets: Bool = false }

fn Roster.settings(self) -> List<Text> {
  listed = if @absent is some(caller) {
    only(if caller is :bob { "ann" } else { "bob" })
  } else {
    members()
  }

  if @forgets { [listed, "--forget-departed"] } else { [listed] }
}

// Publishes an edition, and then restarts the server with both members. Returns the edition that it
// serves, which is the last one if that start is refused.
fn Models.publish(
  edit self,
  take world: World,
  served: World,
  roster: Roster = Roster {},
) -> World {
  settings = arguments(world.piece_size) + ["--new-edition"] + roster.settings()
  world.write_over(served)
  if world.files.is_empty() and (@ann.has_ever_chosen or @bob.has_ever_chosen) {
    expect_refusal(settings, "is empty")
    served.write_over(world)
    world = served
  } else {
    start(settings)
    if roster.forgets { @forget(roster.absent, world) }
  }

  start_with([members()] + arguments(world.piece_size))
  for caller in [Caller.ann, :bob] { @of(caller).publish(world) }

  for caller in Caller.all { @reconnect(caller) }

  world
}

// Only the current edition is then saved, and those that someone is on.
fn Models.forget(edit self, absent: Caller?, current: World) {
  if absent is some(caller) { @of(caller) = Model { world: current } }
  var kept: List<World> = [current]
  for own in [@ann, @bob] {
    if own.has_ever_chosen { kept.push_unique(own.world) }
  }

  expect stored_rows("editions.piece_sizes").size == kept.size
}

// Has Ann and Bob choose every file, and verify all but every third piece, so that a few generated
// requests have something to lose. If `has_moves`, they then drop the files and choose them again,
// which leaves every verified part to be moved.
fn begin(world: World, has_moves: Bool) -> Models {
  for caller in [Caller.laptop, :bob] { log_in(caller.name, caller.member) }

  var models = Models { ann: Model { world }, bob: Model { world } }
  files = List.filled_by(world.files.size, file => Int(file))
  for caller in [Caller.ann, :bob] {
    edit own = models.of(caller)
    expect send(caller.name, with_numbers("SELECT", files)) == own.select(files)
    for piece in 0..world.piece_count() {
      if piece % 3 == Int(caller) { continue }
      expect send(caller.name, verify_request(piece, world.bytes_in(piece)))
        == own.verify(piece, true)
    }

    if has_moves {
      expect send(caller.name, "SELECT") == own.select([])
      expect send(caller.name, with_numbers("SELECT", files)) == own.select(files)
    }
  }

  models
}

// Whether the server says what the models do about each member's download.
fn Models.is_current(self) -> Bool {
  var models = copy self
  Caller.all.all(caller => {
    send(caller.name, "PLAN") == models.answer(caller, :plan)
      and send(caller.name, "STATUS") == models.answer(caller, :status)
      and send(caller.name, "CHANGES") == models.of(caller).changes()
  })
}

type Event = request(Caller, Ask) | power_loss
type Events = List<Event> where it.size <= 20

test "each member's replies are the model's, whatever the other one does" (
  shape: Shape,
  has_moves: Bool,
  events: Events,
) {
  world = shape.world()
  world.serve(() => {
    var models = begin(world, has_moves)
    for event in events {
      match event {
        :request(caller, ask) =>
          expect send(caller.name, world.request(ask)) == models.answer(caller, ask)
        :power_loss => {
          power_loss()
          start([])
          for caller in Caller.all { models.reconnect(caller) }
        }
      }

      expect models.is_current()
    }
  })
}

// Members make some requests, and an edition is published. Then some connections upgrade, and one
// may log in again.
data Season {
  asks: [(Caller, Ask); 3],
  revision: Revision?,
  roster: Roster,
  upgraders: [Caller?; 2],
  reconnects: Caller?,
}

test "replies are the model's through new editions, whoever upgrades, leaves or is forgotten" (
  shape: Shape?,
  first: Revision,
  has_moves: Bool,
  seasons: [Season; 3],
) {
  // Each edition is a revision of the same files, so they come back too.
  base = shape?.world() else sample_world
  var world = base.revised(first)
  base.revised(first).serve(() => {
    var models = begin(world, has_moves)
    for season in seasons {
      for (caller, ask) in season.asks {
        expect send(caller.name, world.request(ask)) == models.answer(caller, ask)
      }

      world = models.publish(base.revised(season.revision else first), world, season.roster)
      expect models.is_current()
      for caller in season.upgraders.filter_map(it => it) {
        expect upgrade(caller.name) == models.upgrade(caller)
        expect models.is_current()
      }

      if season.reconnects is some(caller) { models.reconnect(caller) }
    }

    // This shows the parts that are apart in pieces that no plan has listed since.
    files = List.filled_by(world.files.size, file => Int(file))
    edit own = models.ann
    expect upgrade("ann") == own.upgrade()
    expect send("ann", with_numbers("SELECT", files)) == own.select(files)
    for piece in 0..world.piece_count() {
      expect send("ann", verify_request(piece, world.bytes_in(piece))) == own.verify(piece, true)
    }
  })
}

test "whatever a connection from before an upgrade asks, it's refused and changes nothing" (
  has_moves: Bool,
  asks: [Ask; 4],
) {
  sample_world.serve(() => {
    var models = begin(sample_world, has_moves)
    revision = Revision { piece_size: 3, edits: [(0, :removed), none] }
    _ = models.publish(sample_world.revised(revision), sample_world)
    expect upgrade("ann") == models.upgrade(:ann)
    for ask in asks {
      expect send("laptop", sample_world.request(ask)) == "ERR wrong_edition"
    }

    expect upgrade("laptop") == models.upgrade(:laptop)
    expect models.is_current()
  })
}

const orders = [[0, 1, 2], [0, 2, 1], [1, 0, 2], [1, 2, 0], [2, 0, 1], [2, 1, 0]]

test "requests at the same time are answered as if they came one by one" (
  has_moves: Bool,
  asks: [Ask; 3],
) {
  sample_world.serve(() => {
    before = begin(sample_world, has_moves)
    answers = simulate(only: [], () => {
      tasks.map_index(3, i => send(Caller.all[i].name, sample_world.request(asks[i])))
    })

    expect orders.any(order => {
      var models = copy before
      order.all(i => models.of(Caller.all[i]).answer(asks[i]) == answers[i]) and models.is_current()
    })
  })
}

test "one member's checks and discards leave another's progress alone" {
  with_server(() => {
    log_in("bob", "bob")
    for member in ["ann", "bob"] { _ = send(member, "SELECT 0") }

    expect verify("bob", 0) == "OK 0"
    expect send("ann", "STATUS") == listing(["incomplete 0 0 2"])
    for piece in [0, 1] { _ = verify("ann", piece) }

    expect verify_bytes("bob", 1, "aaXc") == "ERR mismatch"
    expect send("bob", "SELECT") == listing(["discard 0 0 0 4"])

    // A refusal would tell Bob that Ann wants these.
    expect send("bob", "DISCARD 0 1") == "OK"
    expect send("bob", "GET 0") == "ERR not_wanted"
    expect send("ann", "STATUS") == listing(["complete 0 2 2"])
  })
}
