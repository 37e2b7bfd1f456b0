// A client that holds the bytes themselves, and does with them just what README.md says. It keeps
// nothing but its disk from one step to the next, as if it had crashed in between.
import server/scenarios
import ./model { World, sample_world, with_numbers }
import ./scene { lines_of, listing, send, verify_request }

with scenarios

// A byte's path, and its offset in that file.
type Place = (Text, Int)

type Client {
  world: World,  // This stands in for FILES.
  files: Map<Text, List<u8>> = Map(),
  scraps: Map<Place, u8> = Map(),
}

fn Client.places_in(self, piece: Int) -> List<Place> {
  owners = @world.owners()
  @world.places_in(piece)
    .map(at => (@world.files[owners[at]].path, at - @world.start_of(owners[at])))
}

// The bytes that a reply has this advice for.
fn Client.listed(self, reply: Str, advice: Str) -> List<Place> {
  lines_of(reply, advice).flat_map(part => {
    List.filled_by(part[3], i => (@world.files[part[1]].path, part[2] + i))
  })
}

fn Client.write(edit self, place: Place, byte: u8) {
  edit file = @files.get_or_insert(place.0, [])
  file.grow_to(place.1 + 1, '?')
  file[place.1] = byte
}

fn Client.in_file(self, place: Place) -> u8 { @files.get(place.0)?.get(place.1) else '?' }

fn Client.delete_scraps(edit self, places: [Place]) {
  @scraps.retain((place, _) => not places.has(place))
}

fn get(piece: Int) -> List<u8> {
  copy (send("ann", "GET {piece}").cut('\n').1 else panic("GET was refused")).bytes
}

// Stores the parts that the plan awaits as scraps, and the rest in their files.
fn Client.store(edit self, piece: Int, bytes: [u8]) {
  awaited = @listed(send("ann", "PLAN"), "await")
  for i, place in @places_in(piece) {
    if awaited.has(place) { @scraps[place] = bytes[i] } else { @write(place, bytes[i]) }
  }
}

// Moves the parts that a reply says to reuse, unless they're in their files already.
fn Client.reuse(edit self, reply: Str) -> Text {
  for place in @listed(reply, "reuse") {
    if @scraps.swap_remove(place) is some(byte) { @write(place, byte) }
  }

  send("ann", with_numbers("MOVED", lines_of(reply, "reuse").flat_map(part => [part[0], part[1]])))
}

test "a scrap that was damaged before its check doesn't end up in a complete file" {
  sample_world.serve(() => {
    var client = Client { world: sample_world }
    _ = send("ann", "SELECT 0")
    client.store(1, get(1))
    client.scraps[("1", 0)] = 'X'

    _ = send("ann", "SELECT 1")
    bytes = get(1)
    client.store(1, bytes)
    reply = send("ann", verify_request(1, bytes))
    expect reply == listing(["reuse 1 1 0 1"])
    expect client.reuse(reply) == listing(["complete 1"])
    expect client.files.get("1") == sample_world.files[1].contents
  })
}
