// A client that holds the bytes themselves, and does with them just what README.md says. It keeps
// nothing but its disk from one step to the next, as if it had crashed in between.
import server/scenarios
import ./model { Pick, Revision, World, sample_world, with_numbers }
import ./scene { have_request, lines_of, listing, send, upgrade, verify_request }

with scenarios

// A byte's path, and its offset in that file.
type Place = (Text, Int)

type Client {
  world: World,  // This stands in for FILES.
  files: Map<Text, List<u8>> = Map(),
  scraps: Map<Place, u8> = Map(),
}

fn Client.places_in(self, piece: Int) -> List<Place> {
  owners = @world.owners()
  @world.places_in(piece)
    .map(at => (@world.files[owners[at]].path, at - @world.start_of(owners[at])))
}

// The bytes that a reply has this advice for.
fn Client.listed(self, reply: Str, advice: Str) -> List<Place> {
  lines_of(reply, advice).flat_map(part => {
    List.filled_by(part[3], i => (@world.files[part[1]].path, part[2] + i))
  })
}

fn Client.write(edit self, place: Place, byte: u8) {
  edit file = @files.get_or_insert(place.0, [])
  file.grow_to(place.1 + 1, '?')
  file[place.1] = byte
}

fn Client.in_file(self, place: Place) -> u8 { @files.get(place.0)?.get(place.1) else '?' }

fn Client.delete_scraps(edit self, places: [Place]) {
  @scraps.retain((place, _) => not places.has(place))
}

fn get(piece: Int) -> List<u8> {
  copy (send("ann", "GET {piece}").cut('\n').1 else panic("GET was refused")).bytes
}

// Deletes a piece's old scraps. Then it stores the awaited parts as scraps, and the rest in place.
fn Client.store(edit self, piece: Int, bytes: [u8]) {
  @delete_scraps(@places_in(piece))
  awaited = @listed(send("ann", "PLAN"), "await")
  for i, place in @places_in(piece) {
    if awaited.has(place) { @scraps[place] = bytes[i] } else { @write(place, bytes[i]) }
  }
}

// Moves the parts that a reply says to reuse, unless they're in their files already.
fn Client.reuse(edit self, reply: Str) -> Text {
  for place in @listed(reply, "reuse") {
    if @scraps.swap_remove(place) is some(byte) { @write(place, byte) }
  }

  send("ann", with_numbers("MOVED", lines_of(reply, "reuse").flat_map(part => [part[0], part[1]])))
}

fn Client.places_of(self, file: Int) -> List<Place> {
  entry = @world.files[file]
  List.filled_by(entry.contents.size, offset => (entry.path, Int(offset)))
}

fn chosen() -> List<Int> {
  status = send("ann", "STATUS")
  (lines_of(status, "complete") + lines_of(status, "incomplete")).map(line => line[0])
}

// The pieces that the client may store.
fn to_fetch() -> List<Int> { lines_of(send("ann", "PLAN"), "fetch").map(line => line[0]) }

fn Client.set_sizes(edit self) {
  for file in chosen() {
    entry = @world.files[file]
    edit bytes = @files.get_or_insert(entry.path, [])
    bytes.grow_to(entry.contents.size, '?')
    bytes.truncate(entry.contents.size)
  }
}

fn Client.choose(edit self, files: [Int]) {
  expect send("ann", with_numbers("SELECT", files)).starts_with("OK")
  @set_sizes()
}

fn Client.check(edit self, piece: Int, bytes: [u8]) {
  reply = send("ann", verify_request(piece, bytes))
  if reply != "ERR mismatch" { _ = @reuse(reply) }
}

type Source = server | damaged | own_files

fn Client.fetch(edit self, piece: Int, source: Source, is_checked: Bool) {
  bytes = match source {
    :server => get(piece)
    :damaged => get(piece).map(_ => u8('X'))
    :own_files => @places_in(piece).map(place => @in_file(place))
  }

  @store(piece, bytes)
  if is_checked { @check(piece, bytes) }
}

// Puts a copy from elsewhere in a chosen file's place, and sends HAVE.
fn Client.copy_in(edit self, file: Int, is_right: Bool) {
  entry = @world.files[file]
  _ = @reuse(send("ann", "PLAN"))
  @delete_scraps(@places_of(file))
  unverified = to_fetch().flat_map(piece => @places_in(piece))
  for place in @places_of(file).filter(place => unverified.has(place)) {
    @write(place, if is_right { entry.contents[place.1] } else { 'X' })
  }

  _ = send("ann", have_request(file, @files.get(entry.path) else panic("a chosen file exists")))
}

fn Client.follow_plan(edit self) {
  plan = send("ann", "PLAN")
  _ = @reuse(plan)

  // The verified bytes of a file that's no longer chosen go among the scraps.
  for place in @listed(plan, "keep") + @listed(plan, "discard") {
    if @scraps.has(place) { continue }
    @scraps[place] = @in_file(place)
    @write(place, '?')
  }
}

fn Client.discard(edit self) {
  plan = send("ann", "PLAN")
  expect send("ann", with_numbers("DISCARD", lines_of(plan, "discard").map(part => part[0])))
    == "OK"
  @delete_scraps(@listed(plan, "discard"))
}

fn Client.upgrade(edit self, world: World) {
  world.replace(@world)
  @world = world
  plan = upgrade("ann")
  listed = @listed(plan, "keep") + @listed(plan, "reuse") + @listed(plan, "discard")
  @scraps.retain((place, _) => listed.has(place))
  @set_sizes()
}

// Returns the complete files, each of which has to hold exactly the published bytes.
fn Client.complete_files(self) -> List<Int> {
  complete = lines_of(send("ann", "STATUS"), "complete").map(line => line[0])
  for file in complete {
    expect @files.get(@world.files[file].path) == @world.files[file].contents
  }

  complete
}

type Step =
  | choose(List<Pick>)
  | fetch(Pick, Source, is_checked: Bool)
  | copy_in(Pick, is_right: Bool)
  | follow_plan
  | discard
  | upgrade(Revision)

fn pick_from(numbers: [Int], pick: Pick) -> Int? {
  if numbers.is_empty() { none } else { numbers[pick % numbers.size] }
}

fn Client.follow(edit self, step: Step) {
  match step {
    :choose(picks) => @choose(Set.of(picks.map(pick => pick % @world.files.size)).keys())
    :fetch(pick, source, is_checked) => if pick_from(to_fetch(), pick) is some(piece) {
      @fetch(piece, source, is_checked)
    }
    :copy_in(pick, is_right) => if pick_from(chosen(), pick) is some(file) {
      @copy_in(file, is_right)
    }
    :follow_plan => @follow_plan()
    :discard => @discard()
    :upgrade(revision) => @upgrade(sample_world.revised(revision))
  }
}

// Takes these steps, and then fetches every file. Dropping them all first has the plan list
// whatever scraps are left to reuse.
fn check_steps(first: Revision, steps: [Step]) {
  sample_world.revised(first).serve(() => {
    var client = Client { world: sample_world.revised(first) }
    for step in steps {
      client.follow(step)
      _ = client.complete_files()
    }

    files = List.filled_by(client.world.files.size, file => Int(file))
    client.choose([])
    client.choose(files)
    for piece in to_fetch() { client.fetch(piece, :server, true) }

    client.follow_plan()
    expect client.complete_files() == files
  })
}

type Steps = List<Step> where it.size <= 12

test "a file that's called complete holds exactly the published bytes" (
  first: Revision,
  steps: Steps,
) {
  check_steps(first, [Step.choose([0, 2]), Step.fetch(1, :server, true)] + steps)
}

// Each way to store a file's bytes, rightly or not, follows each other. Piece 1 has all of file 1.
test "a file that's stored twice has the published bytes, even if it was a scrap the first time" {
  ways: List<Step> = [
    :fetch(0, :server, true),
    :fetch(0, :damaged, true),
    :fetch(0, :damaged, false),
    :fetch(0, :own_files, true),
    :copy_in(0, true),
    :copy_in(0, false),
  ]
  check_steps(Revision { piece_size: none, edits: [none, none] }, [
    :choose([each(1, 2)]),
    each(ways),
    :choose([1]),
    each(ways),
  ])
}

test "a file that a new edition has made shorter has just the published bytes" {
  longer = Revision { piece_size: none, edits: [(1, :grown), none] }
  shorter = Revision { piece_size: none, edits: [none, none] }
  check_steps(longer, [:choose([1]), :fetch(0, :server, true), :upgrade(shorter)])
}

test "a scrap that was damaged before its check doesn't end up in a complete file" {
  sample_world.serve(() => {
    var client = Client { world: sample_world }
    _ = send("ann", "SELECT 0")
    client.store(1, get(1))
    client.scraps[("1", 0)] = 'X'

    _ = send("ann", "SELECT 1")
    bytes = get(1)
    client.store(1, bytes)
    reply = send("ann", verify_request(1, bytes))
    expect reply == listing(["reuse 1 1 0 1"])
    expect client.reuse(reply) == listing(["complete 1"])
    expect client.files.get("1") == sample_world.files[1].contents
  })
}
