// These tests change the folder behind the program's back, even while it's asking about a save.
import file_details
import io
import system { FakeDisk }
import ./board { Place }
import ./driver { press, restart }
import ./round_rows { Digit, Row, place_for, places_in }

with Fs, Disk, FileInfo, FileControl = FakeDisk.new()

table Input | file: Str    | usual: Str {
  roster    | "roster.csv" | "name\nAnn\nBo\nCy\n"
  pairs     | "pairs.csv"  | "keep,first,second\napart,Bo,Cy\n"
}

type Contents = usual | longer | same_size | blank | missing | not_utf8 | folder | broken_link

fn rewrite(input: Input, contents: Contents) {
  path: Path = "club/{input.file}"
  io.remove(path)
  match contents {
    :usual => io.save(path, input.usual)
    :longer => io.save(path, input.usual + "\n")
    :same_size => io.save(path, input.usual.replace("Cy", "Di"))
    :blank => io.save(path, "")
    :missing => {}
    :not_utf8 => io.save(path, [u8(0xe9)])
    :folder => io.make_folders(path)
    :broken_link => file_details.make_symlink("gone.csv", path)
  }
}

// Something that no save may pass over until the leader has agreed to it.
type Difference = changed(Input) | lost(round: Int, name: Text) | replaced

// Round 7 is the one that's open. Di isn't on the roster that was loaded.
type SomeRound = Int where 1 <= it <= 8
type Guest = Int where 0 <= it < 4
const open_round = 7
const names: List<Text> = ["Ann", "Bo", "Cy", "Di"]

type Event =
  | rewrite(Input, Contents)
  | put_row(SomeRound, Guest, Digit)
  | drop_row(SomeRound, Guest)
  | cut_from(SomeRound)
  | delete_rounds
  | save
  | print
  | yes
  | no

fn rows_on_disk() -> List<Row> {
  if not io.exists("club/rounds.csv") { return [] }
  io.read_text("club/rounds.csv").lines()[1..].map(line => {
    [round, table, name] = line.split(',').list() else panic("a row has three cells")
    Row { round: round.to_int() else 0, place: place_for(table.to_int() else 0), name }
  })
}

fn write_rows(rows: [Row]) {
  io.save("club/rounds.csv", "round,table,name\n" + rows.map(row => "{row.line()}\n").join(""))
}

fn rows_without(round: Int, name: Str) -> List<Row> {
  rows_on_disk().filter(row => row.round != round or row.name != name)
}

fn open_seats(rows: [Row]) -> List<Place> { places_in(rows, open_round, names[..3]) }

type Meddling {
  app: App,
  at_start: List<Contents>,
  inputs: List<Contents>,
  // What rounds.csv had when it was loaded, or last saved.
  known: List<Row>,
  // What the open question is about, and what she has agreed to since she pressed s or p.
  asked: List<Difference> = [],
  agreed: List<Difference> = [],
}

fn Meddling.new(pairs: Contents) -> Meddling {
  inputs: List<Contents> = [:usual, pairs]
  io.make_folders("club")
  for input in Input.all { rewrite(input, inputs[Int(input)]) }
  var known = List<Row>()
  for round in 1..=8 {
    for guest, digit in [1, 1, 2, 0] {
      known.push(Row { round, place: place_for(digit), name: names[guest] })
    }
  }

  write_rows(known)
  var app = restart(tables: 2)
  expect press(edit app, "[[2").contains("Round {open_round} (not saved)")
  Meddling { app, at_start: inputs, inputs, known }
}

fn Meddling.differences(self) -> List<Difference> {
  changed = Input.all.filter(input => @inputs[Int(input)] != @at_start[Int(input)])
  var differences = changed.map(input => Difference.changed(input))
  rows = rows_on_disk()
  for row in @known {
    is_there = rows.any(other => other.round == row.round and other.name == row.name)
    if not is_there and row.round != open_round and row.name != "Di" {
      differences.push(:lost(row.round, row.name))
    }
  }

  if open_seats(rows) != open_seats(@known) and open_seats(rows) != @app.board.places {
    differences.push(:replaced)
  }

  differences
}

// Returns the differences that the question is about. It has to name all of the kind that it
// raises.
fn Meddling.raised_by(self, screen: Str) -> List<Difference> {
  if screen.contains("Replace round") { return @differences().filter(each => each is :replaced) }
  if screen.contains("only after a restart") {
    changed = @differences().filter(each => each is :changed(_))
    for input in Input.all {
      expect screen.contains(input.file) == changed.has(:changed(input))
    }

    return changed
  }

  lost = @differences().filter_map(each => if each is :lost(round, _) { round } else { none })
  rounds = Set.of(lost).keys().sorted().map(round => "{round}")
  expect screen.contains(match rounds.size {
    1 => "from round {rounds[0]}."
    2..=5 => "from rounds {rounds.join(", ")}."
    else => "from {rounds.size} rounds."
  })

  @differences().filter(each => each is :lost(_, _))
}

fn saved_files() -> List<Text> {
  files = io.list_names("club").filter(name => name.starts_with("round"))
  files.map(name => io.read_text("club/{name}"))
}

// Presses a key that saves, unless there's something to ask about.
fn Meddling.go_on(edit self, key: Str) {
  (files, repeats) = (saved_files(), @app.board.repeat_count())
  may_save = @differences().all(difference => @agreed.has(difference))
  screen = press(edit @app, key)
  if may_save {
    expect screen.contains("Saved round") and @app.question is none
    @known = rows_on_disk()
    expect open_seats(@known) == @app.board.places
    @asked = []
  } else {
    expect screen.contains("y yes") and saved_files() == files
    expect @app.board.repeat_count() == repeats
    @asked = @raised_by(screen)
    expect @asked.any(difference => not @agreed.has(difference))
  }
}

fn Meddling.perform(edit self, event: Event) {
  match event {
    :rewrite(input, contents) => {
      rewrite(input, contents)
      @inputs[Int(input)] = contents
    }
    :put_row(round, guest, digit) => {
      row = Row { round, place: place_for(digit), name: names[guest] }
      write_rows(rows_without(round, row.name) + [row])
    }
    :drop_row(round, guest) => write_rows(rows_without(round, names[guest]))
    :cut_from(round) => write_rows(rows_on_disk().filter(row => row.round < round))
    :delete_rounds => io.remove("club/rounds.csv")
    :save | :print => if @asked.is_empty() {
      @agreed = []
      @go_on(if event is :save { "s" } else { "p" })
    }
    :yes => if not @asked.is_empty() {
      @agreed += @asked
      @go_on("y")
    }
    :no => if not @asked.is_empty() {
      (files, before) = (saved_files(), copy @app)
      _ = press(edit @app, "n")
      expect @app.question is none and saved_files() == files
      expect @app.board == before.board and @app.history == before.history
      expect @app.has_unsaved_changes() == before.has_unsaved_changes()
      @asked = []
    }
  }
}

type Events = List<Event> where it.size <= 30

test "a save goes ahead just when the leader has agreed to all that has changed" (events: Events) {
  var meddling = Meddling.new(each(Contents.usual, :blank, :missing))
  for event in events + [:save, :yes, :yes, :yes, :save] { meddling.perform(event) }
}

test "each change to a file is asked about, even if it comes while another question is open" {
  (first, second) = each((Input.roster, Input.pairs), (:pairs, :roster))
  contents = each(Contents.all)
  var meddling = Meddling.new(each(Contents.usual, :blank, :missing))
  events: List<Event> = [:rewrite(first, :longer), :print, :rewrite(second, contents), :yes, :yes]
  for event in events { meddling.perform(event) }
}

test "each lost row is asked about, even if it goes while another question is open" {
  changes: List<Event> = [
    :rewrite(:pairs, :missing),
    :put_row(open_round, 2, 3),
    :drop_row(3, 0),
    :drop_row(3, 1),
    :drop_row(8, 2),
    :drop_row(2, 3),
    :cut_from(2),
    :cut_from(3),
    :delete_rounds,
  ]
  (first, second) = (changes[each(0..9)], changes[each(0..9)])
  var meddling = Meddling.new(:usual)
  for event in [first, :save, :no, :print, second, :yes, :yes, :yes, :yes, :save] {
    meddling.perform(event)
  }
}

test "one save doesn't ask twice about a change that comes back" {
  (first, undone, second) = each(
    (
      Event.rewrite(:roster, :longer),
      Event.rewrite(:roster, :usual),
      Event.rewrite(:pairs, :blank),
    ),
    (:drop_row(1, 0), :put_row(1, 0, 1), :drop_row(2, 0)),
  )
  var meddling = Meddling.new(:usual)
  for event in [first, :print, second, undone, :yes, first, :yes] { meddling.perform(event) }
  expect meddling.app.question is none
}
