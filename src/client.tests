// A client that does as its plans tell it, over two connections, whatever goes wrong on the way.
import tasks
import server/scenarios { close, kill, power_loss, start, write_bytes }
import ./model { Pick, Revision, Shape, World, sample_world, with_numbers }
import ./scene { fingerprint, have_request, lines_of, log_in, send, verify_request }

with scenarios

type Line = ann | laptop
type Mishap = nothing | request_cut_off | reply_lost | killed | power_lost

// The connection that a step's requests go by, and what happens to the first try of each.
data Route { line: Line = :ann, mishap: Mishap = :nothing }

fn reconnect(line: Line) {
  close(line.name)
  log_in(line.name, "ann")
}

fn Route.send(self, request: Str) -> Text {
  if @mishap is :nothing { return send(@line.name, request) }
  if @mishap is :request_cut_off {
    // What has arrived may look like a whole request, with fewer files or pieces.
    expect write_bytes(@line.name, request[..request.size - 1], 200ms).bytes() == ""
    reconnect(@line)
    return send(@line.name, request)
  }

  lost = send(@line.name, request)
  if @mishap is :killed | :power_lost {
    if @mishap is :killed { kill() } else { power_loss() }
    start([])
  }

  for line in Line.all { reconnect(line) }

  expect send(@line.name, request) == lost
  lost
}

// Returns a piece's bytes, which have to be the published ones.
fn get(world: World, route: Route, piece: Int) -> List<u8> {
  reply = route.send("GET {piece}")
  (head, body) = reply.cut('\n')
  bytes = copy (body else "").bytes
  expect head == "OK {bytes.size}" and bytes == world.bytes_in(piece)
  bytes
}

fn damaged(take bytes: List<u8>) -> List<u8> {
  bytes[bytes.size - 1] ^= 1
  bytes
}

type Step =
  | choose(List<Pick>)
  | choose_unheard(List<Pick>)  // The reply is lost, and the client doesn't ask again.
  | read_plan
  | receive_next  // The next piece is stored, and left to be checked by a later step.
  | fetch_next
  | fetch_on_both_lines
  | fetch_damaged      // The next piece is damaged on its way.
  | find_damage(Pick)  // A byte of a chosen file turns out to be damaged, and its piece is checked.
  | copy_in(Pick)      // A chosen file comes from somewhere else, without its neighbors' bytes.
  | tidy_up

// Where the client has a byte. It moves bytes only when a plan tells it to.
type Place = nowhere | in_scraps | in_file

type Client {
  world: World,
  places: List<Place>,
  chosen: List<Int> = [],
  unchecked: Set<Int> = Set(),  // The pieces that it has stored, and not yet verified.
  has_missed_plan: Bool = false,
}

fn Client.move(edit self, part: [Int], place: Place) {
  [_, file, offset, size] = part else panic("not a part")
  for i in 0..size {
    at = @world.start_of(file) + offset + i
    expect @places[at] is not :nowhere
    @places[at] = place
  }
}

// Stores a piece by the plan that asked for it, unless it's already waiting for its check.
fn Client.store(edit self, plan: Str, piece: Int) {
  if not @unchecked.add(piece) { return }
  for at in @world.places_in(piece) {
    expect @places[at] is :nowhere
    @places[at] = :in_file
  }

  for part in lines_of(plan, "await") {
    if part[0] == piece { @move(part, :in_scraps) }
  }
}

fn Client.delete(edit self, piece: Int) {
  @unchecked.swap_remove(piece)
  for at in @world.places_in(piece) { @places[at] = :nowhere }
}

fn Client.wants(self, piece: Int) -> Bool {
  owners = @world.owners()
  @world.places_in(piece).any(at => @chosen.has(owners[at]))
}

fn Client.choose(edit self, picks: [Pick], route: Route) -> Text {
  @chosen = Set.of(picks).keys().map(file => Int(file)).filter(file => file < @world.files.size)
  route.send(with_numbers("SELECT", @chosen))
}

// Moves the parts that a reply says to reuse, and then confirms them.
fn Client.reuse(edit self, reply: Str, route: Route) {
  parts = lines_of(reply, "reuse")
  if parts.is_empty() { return }
  for part in parts { @move(part, :in_file) }

  confirmed = route.send(with_numbers("MOVED", parts.flat_map(part => [part[0], part[1]])))
  expect lines_of(confirmed, "complete").all(line => @can_check(line[0]))
}

fn Client.read_plan(edit self, plan: Str, route: Route) {
  @reuse(plan, route)
  for part in lines_of(plan, "keep") + lines_of(plan, "discard") { @move(part, :in_scraps) }

  @has_missed_plan = false
}

// Gets and verifies the next pieces at the same time, one by each of these routes.
fn Client.fetch(edit self, plan: Str, routes: [Route]) {
  pieces = lines_of(plan, "fetch").first_items(routes.size).map(line => line[0])
  replies = tasks.map_index(pieces.size, i => {
    routes[i].send(verify_request(pieces[i], get(@world, routes[i], pieces[i])))
  })

  for i, piece in pieces {
    @store(plan, piece)
    @unchecked.swap_remove(piece)
  }

  for i, reply in replies {
    expect lines_of(reply, "complete").all(line => @can_check(line[0]))
    @reuse(reply, routes[i])
  }
}

// Puts a whole file in its place, and says so. A piece that still lacks a byte has to be fetched.
fn Client.copy_in(edit self, file: Int, route: Route) {
  owners = @world.owners()
  for at, owner in owners {
    if owner == file { @places[at] = :in_file }
  }

  for piece in 0..@world.piece_count() {
    places = @world.places_in(piece)
    if places.all(at => owners[at] == file) { @unchecked.swap_remove(piece) }
    if places.any(at => @places[at] is :nowhere) { @delete(piece) }
  }

  @read_plan(route.send(have_request(file, @world.files[file].contents)), route)
}

fn Client.follow(edit self, step: Step, route: Route) {
  match step {
    :choose(picks) => {
      plan = @choose(picks, route)
      @read_plan(plan, route)
    }
    :choose_unheard(picks) => {
      _ = @choose(picks, route)
      @has_missed_plan = true
    }
    :read_plan => @read_plan(route.send("PLAN"), route)
    :receive_next => {
      plan = route.send("PLAN")
      [[piece], ..] = lines_of(plan, "fetch") else return
      _ = get(@world, route, piece)
      @store(plan, piece)
    }
    :fetch_next => @fetch(route.send("PLAN"), [route])
    :fetch_on_both_lines => @fetch(route.send("PLAN"), Line.all.map(line => Route { line }))
    :fetch_damaged => {
      [[piece], ..] = lines_of(route.send("PLAN"), "fetch") else return
      expect route.send(verify_request(piece, damaged(get(@world, route, piece)))) == "ERR mismatch"
    }
    :find_damage(pick) => {
      owners = @world.owners()
      held = List
        .filled_by(@places.size, at => Int(at))
        .filter(at => @places[at] is :in_file and @chosen.has(owners[at]))
      if held.is_empty() { return }
      piece = held[pick % held.size] / @world.piece_size
      expect route.send(verify_request(piece, damaged(@world.bytes_in(piece)))) == "ERR mismatch"
      @delete(piece)
    }
    :copy_in(pick) => if not @chosen.is_empty() { @copy_in(@chosen[pick % @chosen.size], route) }
    :tidy_up => {
      for part in lines_of(route.send("PLAN"), "discard") {
        expect route.send("DISCARD {part[0]}") == "OK"
        @move(part, :nowhere)
      }

      // No plan lists a piece that was never verified and is no longer wanted.
      for piece in @unchecked.keys().filter(piece => not @wants(piece)) { @delete(piece) }
    }
  }
}

// Publishes an edition, and upgrades to it as README.md says to.
fn Client.upgrade(edit self, world: World, route: Route) {
  world.replace(@world)
  reconnect(:laptop)
  for piece in @unchecked.keys() { @delete(piece) }

  earlier = replace(edit @world, world)
  @chosen = @chosen.filter_map(file => world.find_path(earlier.files[file].path))
  @places = List.filled_by(world.owners().size, at => {
    if world.place_before(earlier, at) is some(place) { @places[place] } else { Place.nowhere }
  })

  // The client is told to fetch only what it lacks a byte of, and that it has only what it has.
  plan = route.send("UPGRADE {fingerprint()}")
  for line in Line.all { reconnect(line) }

  fetched = lines_of(plan, "fetch").map(line => line[0])
  listed = (lines_of(plan, "keep") + lines_of(plan, "discard")).map(part => part[0])
  for piece in 0..world.piece_count() {
    is_verified = listed.has(piece) or (@wants(piece) and not fetched.has(piece))
    expect is_verified == world.places_in(piece).all(at => @places[at] is not :nowhere)
    if not is_verified { @delete(piece) }
  }

  @read_plan(plan, route)
}

// Whether the client has all of a file in place and checked, and all that's needed to check it
// again.
fn Client.can_check(self, file: Int) -> Bool {
  for at, owner in @world.owners() {
    if owner != file { continue }
    if @places[at] is not :in_file or @unchecked.has(at / @world.piece_size) { return false }
    if @world.places_in(at / @world.piece_size).any(near => @places[near] is :nowhere) {
      return false
    }
  }

  true
}

// Takes these steps, and checks after each that just the files that are whole are called complete.
fn Client.follow_all(edit self, steps: [(Step, Route)]) {
  for (step, route) in steps {
    @follow(step, route)
    complete = lines_of(send("ann", "STATUS"), "complete").map(line => line[0])
    whole = @chosen.filter(file => @can_check(file))
    expect complete.all(file => whole.has(file))
    if not @has_missed_plan { expect complete == whole }
  }
}

// Runs a new client's session, and then has it fetch and discard whatever is left.
fn with_client(world: World, session: fn(edit Client)) {
  world.serve(() => {
    log_in("laptop", "ann")
    var client = Client { world, places: List.filled(world.owners().size, Place.nowhere) }
    session(edit client)
    last_steps =
      List.filled(client.world.piece_count(), Step.fetch_next) + [Step.read_plan, :tidy_up]
    client.follow_all(last_steps.map(step => (step, Route {})))

    for at, owner in client.world.owners() {
      expected: Place = if client.chosen.has(owner) {
        :in_file
      } else if client.wants(at / client.world.piece_size) {
        :in_scraps
      } else {
        :nowhere
      }

      expect client.places[at] == expected
    }
  })
}

fn check_client(world: World, steps: [(Step, Route)]) {
  with_client(world, client => client.follow_all(steps))
}

test "a client that follows its plans ends up with its files, their scraps and nothing else" (
  steps: List<Step>,
) {
  check_client(sample_world, steps.map(step => (step, Route {})))
}

type Steps = List<(Step, Route)> where it.size <= 16

test "a client that repeats each request whose reply it missed gets its files, on any collection" (
  shape: Shape,
  steps: Steps,
) {
  check_client(
    shape.world(),
    [(Step.choose([0, 2, 4]), Route {}), (Step.fetch_on_both_lines, Route {})] + steps,
  )
}

// Random steps seldom change the selection several times around one piece, so these always do.
data Round { picks: List<Pick>, is_heard: Bool, is_checked: Bool }

test "a client that keeps changing its mind, misses plans and checks pieces late gets its files" (
  rounds: [Round; 4],
) {
  steps = rounds.flat_map(round => {
    picks = round.picks.map(pick => Pick(pick % sample_world.files.size))
    choice: Step = if round.is_heard { :choose(picks) } else { :choose_unheard(picks) }
    [choice, if round.is_checked { :fetch_on_both_lines } else { :receive_next }]
  })

  check_client(sample_world, steps.map(step => (step, Route {})))
}

data Season { steps: [(Step, Route); 3], revision: Revision, route: Route }

test "a client that upgrades to new editions on its way gets its files" (seasons: [Season; 2]) {
  with_client(sample_world, client => {
    first_steps: List<Step> = [:choose([0, 3]), :fetch_on_both_lines, :choose([2, 0]), :fetch_next]
    client.follow_all(first_steps.map(step => (step, Route {})))
    for season in seasons {
      client.follow_all(season.steps)
      client.upgrade(sample_world.revised(season.revision), season.route)
    }
  })
}
