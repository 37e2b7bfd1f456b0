// Small generated collections, and a slow model of what the server says about them. It goes byte by
// byte, from README.md and NOTES.md, and must share no code with the server.
import server/scenarios { remove_file, write_file }
import ./scene { have_request, listing, publish, verify_request, with_files }

type SmallPieceSize = Int where 1 <= it <= 5
type SmallFileSize = Int where 0 <= it <= 9
type SmallFiles = List<SmallFileSize> where it.size <= 6

pub data Shape { piece_size: SmallPieceSize, sizes: SmallFiles }

pub data Entry { path: Text, contents: List<u8> }

// One edition. No two of its bytes are the same.
pub data World { piece_size: Int, files: List<Entry> }

pub fn Shape.world(self) -> World {
  files = List.filled_by(@sizes.size, file => {
    start = @sizes[..file].sum()
    Entry { path: "{file}", contents: List.filled_by(@sizes[file], i => u8('0' + start + i)) }
  })

  World { piece_size: @piece_size, files }
}

pub const sample_world: World = Shape { piece_size: 4, sizes: [6, 1, 7, 3] }.world()

pub type Fate = removed | renamed | mended | grown

// An edition that's made from another, by changing a few files and perhaps the piece size.
pub data Revision { piece_size: SmallPieceSize?, edits: [(Pick, Fate)?; 2] }

pub fn World.revised(self, revision: Revision) -> World {
  var files = List<Entry>()
  for file, entry in @files {
    var revised = copy entry
    match revision.edits.filter_map(it => it).first_where(it => @file_for(it.0) == file)?.1 {
      none => {}
      some(:removed) => continue
      some(:renamed) => revised.path.add("x")
      some(:mended) => if revised.contents.pop() is not none {
        revised.contents.push(u8('!' + file))
      }
      some(:grown) => revised.contents.push(u8('!' + file))
    }

    files.push(revised)
  }

  World { piece_size: revision.piece_size else @piece_size, files }
}

// The file that each byte of the collection belongs to.
pub fn World.owners(self) -> List<Int> {
  var owners = List<Int>()
  for file, entry in @files { owners.grow_by(entry.contents.size, file) }

  owners
}

pub fn World.start_of(self, file: Int) -> Int { @owners().count(owner => owner < file) }

pub fn World.piece_count(self) -> Int { @owners().chunks(@piece_size).count() }

// Where each of a piece's bytes is in the collection.
pub fn World.places_in(self, piece: Int) -> List<Int> {
  List.filled_by(@owners().size, at => Int(at)).filter(at => at / @piece_size == piece)
}

pub fn World.bytes_in(self, piece: Int) -> List<u8> {
  bytes = @files.flat_map(entry => entry.contents)
  @places_in(piece).map(at => bytes[at])
}

// Where a byte was in an earlier edition, if its file is unchanged.
pub fn World.place_before(self, earlier: World, at: Int) -> Int? {
  file = @owners()[at]
  earlier.start_of(try earlier.files.find(@files[file])) + at - @start_of(file)
}

pub fn World.find_path(self, path: Str) -> Int? { @files.find_where(entry => entry.path == path) }

fn World.files_in(self, piece: Int) -> List<Int> {
  owners = @owners()
  Set.of(@places_in(piece).map(at => owners[at])).keys()
}

fn World.pieces_of(self, file: Int) -> List<Int> {
  List.filled_by(@piece_count(), piece => Int(piece)).filter(piece => @files_in(piece).has(file))
}

// Starts the server on this collection, and logs Ann in on the connection "ann".
pub fn World.serve(self, scenario: fn()) {
  files = @files.map(entry => ("set/{entry.path}", entry.contents))
  with_files(files.map(file => (file.0[..], file.1[..])), @piece_size, scenario)
}

// Restarts the server on this edition, in place of the one that it has.
pub fn World.replace(self, served: World) {
  @write_over(served)
  publish(@piece_size)
}

pub fn World.write_over(self, on_disk: World) {
  for entry in on_disk.files { remove_file("set/{entry.path}") }

  for entry in @files { write_file("set/{entry.path}", entry.contents) }
}

// This stands for a file or a piece, or for the first number after them.
pub type Pick = Int where 0 <= it <= 6
type Picks = List<Pick> where it.size <= 4
type Pairs = List<(Pick, Pick)> where it.size <= 4

pub type Ask =
  | select(Picks)
  | get(Pick)
  | verify(Pick)
  | verify_wrongly(Pick)
  | have(Pick)
  | have_wrongly(Pick)
  | discard(Picks)
  | moved(Pairs)
  | moved_all_in(Pick)  // This names the piece with every file, whether they touch or not.
  | plan
  | status

fn World.file_for(self, pick: Pick) -> Int { pick % (@files.size + 1) }

fn World.contents_for(self, pick: Pick) -> List<u8> {
  @files.get(@file_for(pick))?.contents else []
}

// Counts from the end too, so that a long collection's last pieces are picked.
fn World.piece_for(self, pick: Pick) -> Int {
  (if pick <= 3 { pick } else { 3 - pick }).floor_mod(@piece_count() + 1)
}

fn World.pairs_for(self, pairs: Pairs) -> List<(Int, Int)> {
  pairs.map(((piece, file)) => (@piece_for(piece), @file_for(file)))
}

fn World.pairs_in(self, pick: Pick) -> List<(Int, Int)> {
  List.filled_by(@files.size, file => (@piece_for(pick), Int(file)))
}

fn moved_request(pairs: [(Int, Int)]) -> Text {
  with_numbers("MOVED", pairs.flat_map(((piece, file)) => [piece, file]))
}

pub fn with_numbers(word: Str, numbers: [Int]) -> Text {
  "{word} {numbers.map(number => "{number}").join(" ")}"
}

pub fn World.request(self, ask: Ask) -> Text {
  match ask {
    :select(picks) => with_numbers("SELECT", picks.map(pick => @file_for(pick)))
    :get(pick) => "GET {@piece_for(pick)}"
    :verify(pick) => verify_request(@piece_for(pick), @bytes_in(@piece_for(pick)))
    // This digest is right for the next piece.
    :verify_wrongly(pick) => verify_request(@piece_for(pick), @bytes_in(@piece_for(pick) + 1))
    :have(pick) => have_request(@file_for(pick), @contents_for(pick))
    :have_wrongly(pick) => have_request(@file_for(pick), concat([@contents_for(pick), "?"]))
    :discard(picks) => with_numbers("DISCARD", picks.map(pick => @piece_for(pick)))
    :moved(pairs) => moved_request(@pairs_for(pairs))
    :moved_all_in(pick) => moved_request(@pairs_in(pick))
    :plan => "PLAN"
    :status => "STATUS"
  }
}

// One member's download. `apart` has a piece and a file for each part that's apart.
pub data Model {
  world: World,
  chosen: List<Int> = [],
  held: Set<Int> = Set(),
  apart: Set<(Int, Int)> = Set(),
  has_ever_chosen: Bool = false,
  newer: World? = none,  // This is the current edition, if the member is behind.
}

pub fn Model.answer(edit self, ask: Ask) -> Text {
  if @newer is not none { return "ERR wrong_edition" }
  match ask {
    :select(picks) => @select(picks.map(pick => @world.file_for(pick)))
    :get(pick) => @get(@world.piece_for(pick))
    :verify(pick) => @verify(@world.piece_for(pick), is_right: true)
    :verify_wrongly(pick) => @verify(@world.piece_for(pick), is_right: false)
    :have(pick) => @have(@world.file_for(pick), is_right: true)
    :have_wrongly(pick) => @have(@world.file_for(pick), is_right: false)
    :discard(picks) => @discard(picks.map(pick => @world.piece_for(pick)))
    :moved(pairs) => @moved(@world.pairs_for(pairs))
    :moved_all_in(pick) => @moved(@world.pairs_in(pick))
    :plan => @plan()
    :status => @status()
  }
}

fn Model.wants(self, piece: Int) -> Bool { @world.files_in(piece).any(file => @chosen.has(file)) }

fn Model.is_complete(self, file: Int) -> Bool {
  @world.pieces_of(file).all(piece => @held.has(piece) and not @apart.has((piece, file)))
}

fn Model.refusal(self, piece: Int) -> Text? {
  if piece >= @world.piece_count() { return "ERR no_such_piece" }
  if @wants(piece) { none } else { "ERR not_wanted" }
}

// This follows every change, whether or not anyone reads the plan.
fn Model.set_scraps_apart(edit self) {
  for piece in 0..@world.piece_count() {
    for file in @world.files_in(piece) {
      if @advice(piece, file) is some("await" | "keep" | "discard") { @apart.add((piece, file)) }
    }
  }
}

pub fn Model.select(edit self, files: [Int]) -> Text {
  if files.any(file => file >= @world.files.size) { return "ERR no_such_file" }
  if files.any(file => files.count(other => other == file) > 1) { return "ERR repeated_file" }
  @chosen = files
  if not files.is_empty() { @has_ever_chosen = true }
  @set_scraps_apart()
  @plan()
}

fn Model.get(self, piece: Int) -> Text {
  bytes = @world.bytes_in(piece)
  @refusal(piece) else "OK {bytes.size}\n{bytes.utf8_lossy()}"
}

pub fn Model.verify(edit self, piece: Int, is_right: Bool) -> Text {
  if @refusal(piece) is some(refusal) { return refusal }
  if is_right { @held.add(piece) } else { @held.swap_remove(piece) }
  @set_scraps_apart()
  if not is_right { return "ERR mismatch" }

  finished = @chosen.filter(file => @world.files_in(piece).has(file) and @is_complete(file))
  to_reuse = @advice_lines(piece).filter(line => line.starts_with("reuse"))
  listing_of(to_reuse + finished.map(file => "complete {file}"))
}

fn Model.have(edit self, file: Int, is_right: Bool) -> Text {
  if file >= @world.files.size { return "ERR no_such_file" }
  if not @chosen.has(file) { return "ERR not_wanted" }
  if not is_right { return "ERR mismatch" }
  for piece in @world.pieces_of(file) {
    if @world.files_in(piece) == [file] { @held.add(piece) }
    @apart.swap_remove((piece, file))
  }

  @set_scraps_apart()
  @plan()
}

fn Model.discard(edit self, pieces: [Int]) -> Text {
  if pieces.any(piece => piece >= @world.piece_count()) { return "ERR no_such_piece" }
  if pieces.any(piece => @wants(piece)) { return "ERR still_needed" }
  @held.retain(piece => not pieces.has(piece))
  @apart.retain(part => not pieces.has(part.0))
  @set_scraps_apart()
  "OK"
}

fn Model.moved(edit self, pairs: [(Int, Int)]) -> Text {
  if pairs.any(pair => pair.0 >= @world.piece_count()) { return "ERR no_such_piece" }
  if pairs.any(pair => pair.1 >= @world.files.size) { return "ERR no_such_file" }
  for (piece, file) in pairs {
    if @advice(piece, file) is some("reuse") { @apart.swap_remove((piece, file)) }
  }

  @set_scraps_apart()
  finished = @chosen.filter(file => pairs.any(pair => pair.1 == file) and @is_complete(file))
  listing_of(finished.map(file => "complete {file}"))
}

fn Model.advice(self, piece: Int, file: Int) -> Text? {
  if @chosen.has(file) {
    return if @apart.has((piece, file)) and @held.has(piece) { "reuse" } else { none }
  }

  if @held.has(piece) {
    return if @wants(piece) { "keep" } else { "discard" }
  }

  if @wants(piece) { "await" } else { none }
}

fn Model.advice_lines(self, piece: Int) -> List<Text> {
  owners = @world.owners()
  @world.files_in(piece).filter_map(file => {
    advice = try @advice(piece, file)
    places = @world.places_in(piece).filter(at => owners[at] == file)
    "{advice} {piece} {file} {places[0] - @world.start_of(file)} {places.size}"
  })
}

fn Model.plan(self) -> Text {
  needed = Set.of(@chosen.flat_map(file => @world.pieces_of(file))).keys()
  var lines = needed.filter(piece => not @held.has(piece)).map(piece => "fetch {piece}")
  for piece in 0..@world.piece_count() { lines.append(@advice_lines(piece)) }

  listing_of(lines)
}

fn Model.status(self) -> Text {
  listing_of(@chosen.map(file => {
    pieces = @world.pieces_of(file)
    progress = if @is_complete(file) { "complete" } else { "incomplete" }
    "{progress} {file} {pieces.count(piece => @held.has(piece))} {pieces.size}"
  }))
}

pub fn Model.publish(edit self, world: World) {
  if not @has_ever_chosen { @world = world }
  @newer = if world == @world { none } else { world }
}

pub fn Model.changes(self) -> Text {
  newer = @newer else return "OK 0"
  gone = @world.files.filter(entry => newer.find_path(entry.path) is none)
  different = newer.files.filter(entry => not @world.files.has(entry))
  listing_of(
    gone.map(entry => "removed {entry.path}") + different.map(entry => {
      "{if @world.find_path(entry.path) is none { "added" } else { "changed" }} {entry.path}"
    })
  )
}

pub fn Model.upgrade(edit self) -> Text {
  newer = @newer.take() else return @plan()
  earlier = replace(edit @world, newer)
  was_held = replace(edit @held, Set())
  was_apart = replace(edit @apart, Set())
  @chosen = @chosen.filter_map(file => newer.find_path(earlier.files[file].path))

  for piece in 0..newer.piece_count() {
    @held.add(piece)
    for at in newer.places_in(piece) {
      before = newer.place_before(earlier, at)
      if not (before is some(place) and was_held.has(place / earlier.piece_size)) {
        @held.swap_remove(piece)
      }

      if before is some(place)
          and was_apart.has((place / earlier.piece_size, earlier.owners()[place])) {
        @apart.add((piece, newer.owners()[at]))
      }
    }
  }

  @set_scraps_apart()
  @plan()
}

fn listing_of(lines: [Text]) -> Text { listing(lines.map(line => line[..])) }
