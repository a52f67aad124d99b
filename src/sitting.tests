// Whole sittings, from the keys to the disk and back. After every step, the board, the repeats on
// the screen, rounds.csv and the lists are compared with a plain model's.
import io
import random
import system { FakeDisk }
import ./app { App }
import ./board { Place, Table }
import ./driver { press, restart, start }
import ./fixtures { are_at_one_table }
import ./round_rows { Digit, Row, place_for, places_in }

with Fs, Disk, FileInfo, FileControl = FakeDisk.new()

// Ann, Bo and Cy are a chain, and Zed has left the workshop.
const names: List<Text> = ["Ann", "Bo", "Cy", "Di", "Ed", "Flo"]
const everyone: List<Size> = [0, 1, 2, 3, 4, 5]
const chain: List<Size> = [0, 1, 2]
const kept_apart: List<(Size, Size)> = [(2, 3), (4, 5)]
const rules = "together,Ann,Bo\ntogether,Cy,Bo\napart,Cy,Di\napart,Ed,Flo\n"

data Layout { places: List<Place> = [], tables: List<Table> = [], pins: List<Size> = [] }

type Model {
  rows: List<Row>,
  // The rounds that have a lists file.
  printed: List<Int> = [],
  round: Int = 0,
  now: Layout = Layout {},
  earlier: List<Layout> = [],
  // Where everyone was when the round was opened, or last saved.
  saved: List<Place> = [],
}

fn clashes(places: [Place]) -> List<(Size, Size)> {
  kept_apart.filter(((one, other)) => are_at_one_table(places, one, other))
}

fn chain_tables(places: [Place]) -> List<Place> {
  Set.of(chain.map(member => places[member]).filter(place => place is :at(_))).keys()
}

fn Model.next_round(self) -> Int { (@rows.map(row => row.round).max() else 0) + 1 }

fn Model.recorded(self, round: Int) -> List<Place> { places_in(@rows, round, names) }

// Returns each pair who met before this round and aren't linked in pairs.csv, and how often.
fn Model.meetings(self) -> List<(Size, Size, Size)> {
  past = List.filled_by(@round - 1, index => @recorded(index + 1))
  var meetings = List<(Size, Size, Size)>()
  for one in everyone {
    for other in everyone[one + 1..] {
      times = past.count(places => are_at_one_table(places, one, other))
      if times > 0 and not (chain.has(one) and chain.has(other)) {
        meetings.push((one, other, times))
      }
    }
  }

  meetings
}

fn Model.repeats(self, places: [Place]) -> Int {
  @meetings()
    .sum(((one, other, times)) => if are_at_one_table(places, one, other) { times } else { 0 })
}

fn Model.open(edit self, round: Int) {
  var places = @recorded(round)
  if places.all(place => place is :absent) { places = List.filled(names.size, Place.unplaced) }
  var tables = List<Table>()
  for place in places {
    if place is :at(number) { tables.push_unique(number) }
  }

  has_few_to_seat = not tables.is_empty() and places.count(place => place is :unplaced) <= 4
  for number in 1..=2 {
    if not has_few_to_seat and tables.size < 2 { tables.push_unique(number) }
  }

  self = Model {
    rows: @rows,
    printed: @printed,
    round,
    now: Layout { places, tables: tables.sorted() },
    saved: places,
  }
}

fn Model.rearrange(edit self, take places: List<Place>) {
  @earlier.push(@now)
  @now.pins.retain(person => places[person] is :at(_))
  @now.places = places
}

fn Model.toggle_pin(edit self, person: Size) {
  if @now.places[person] is not :at(_) { return }
  @earlier.push(@now)
  @now.pins = everyone.filter(other => @now.pins.has(other) != (other == person))
}

// Returns those whom a move by hand takes.
fn Model.party(self, person: Size) -> List<Size> {
  if not chain.has(person) { return [person] }
  if chain_tables(@now.places).size < 2 {
    chain.filter(other => @now.places[other] is not :absent)
  } else {
    chain.filter(other => @now.places[other] == @now.places[person])
  }
}

fn Model.send(edit self, person: Size, to: Place) {
  if @now.places[person] is :absent or @now.places[person] == to { return }
  if to is :at(number) and not @now.tables.has(number) { return }
  @rearrange(everyone.map(other => if @party(person).has(other) { to } else { @now.places[other] }))
}

fn Model.toggle_absence(edit self, person: Size) {
  var places = copy @now.places
  places[person] = if places[person] is :absent {
    if chain.has(person) and chain_tables(places) is [only] { only } else { :unplaced }
  } else {
    :absent
  }

  @rearrange(places)
}

fn Model.add_table(edit self) {
  @earlier.push(@now)
  var number: Table = 1
  while @now.tables.has(number) { number += 1 }
  @now.tables.push(number)
}

fn Model.remove_table(edit self) {
  if @now.tables.size == 1 { return }
  last = Place.at(@now.tables[@now.tables.size - 1])
  @rearrange(@now.places.map(place => if place == last { Place.unplaced } else { place }))
  _ = @now.tables.pop()
}

// Returns the notice. Everyone goes back, and then the chain's seats are withdrawn if they part it.
fn Model.seat_as_before(edit self, round_before: Int?) -> Text {
  round = round_before else return "This is the first round."
  was = copy @now.places
  if not was.has(:unplaced) { return "Nobody is unplaced." }
  var places = copy was
  for person, place in @recorded(round) {
    if was[person] is :unplaced and place is :at(number) and @now.tables.has(number) {
      places[person] = place
    }
  }

  waiting = chain.filter(member => was[member] is :unplaced)
  is_spread = chain_tables(places).size >= 2 and chain_tables(was).size < 2
  if is_spread or waiting.any(member => places[member] != places[waiting[0]]) {
    for member in waiting { places[member] = :unplaced }
  }

  seated = everyone.count(person => places[person] != was[person])
  left = places.count(place => place is :unplaced)
  if seated > 0 { @rearrange(places) }
  people = if seated == 1 { "1 person" } else { "{seated} people" }
  "Seated {people} as in round {round}." + if left > 0 { " {left} still unplaced." } else { "" }
}

fn Model.save(edit self) {
  @rows = @rows.filter(row => row.round != @round or not names.has(row.name))
  for person, place in @now.places {
    if place is not :absent {
      @rows.push(Row { round: @round, place, name: names[person] })
    }
  }

  @saved = @now.places
}

// f, Enter and b have their own models, in fill.tests, swaps.tests and arrange.tests. This one
// takes what they chose, if that keeps the rules.
fn Model.accept(edit self, places: [Place]) {
  for person, was in @now.places {
    expect (places[person] is :absent) == (was is :absent)
    if @now.pins.has(person) { expect places[person] == was }
    for other in @party(person) {
      if @now.places[other] == was { expect places[other] == places[person] }
    }
  }

  expect chain_tables(places).size < 2 or chain_tables(@now.places).size >= 2
  expect clashes(places).all(clash => clashes(@now.places).has(clash))
  @rearrange(places)
}

fn Model.accept_fill(edit self, places: [Place]) {
  if chain_tables(@now.places) is [only] {
    waiting = chain.filter(member => @now.places[member] is :unplaced)
    joined = everyone.map(person => if waiting.has(person) { only } else { @now.places[person] })
    lane = if clashes(joined) == clashes(@now.places) { only } else { :unplaced }
    expect waiting.all(member => places[member] == lane)
  }

  @accept(places)
}

fn Model.accept_swap(edit self, places: [Place]) {
  expect @repeats(places) < @repeats(@now.places)
  for person, was in @now.places {
    expect (places[person] is :unplaced) == (was is :unplaced)
    expect places.count(place => place == was) == @now.places.count(place => place == was)
  }

  @accept(places)
}

fn Model.accept_arrangement(edit self, places: [Place]) {
  for person, was in @now.places {
    if was is :at(_) { expect places[person] is :at(_) }
  }

  if places != @now.places { @accept(places) }
}

type Someone = Int where 0 <= it < 6

// A Bool is the answer, if there's a question.
type Step =
  | send(Someone, Digit)
  | toggle_absence(Someone)
  | toggle_pin(Someone)
  | nobody_came
  | fill
  | seat_as_before
  | swap
  | arrange
  | add_table
  | remove_table
  | undo
  | save(Bool)
  | print
  | previous_round(Bool)
  | next_round(Bool)
  | restart

type Sitting { app: App, model: Model, screen: Text = "" }

// The earlier rounds were typed in by hand, so they may break any rule in pairs.csv.
fn Sitting.new(past: [[Digit?; 6]]) -> Sitting {
  var model = Model { rows: [Row { round: 1, place: :at(1), name: "Zed" }] }
  for index, round in past {
    for person, spot in round {
      if spot is some(digit) {
        model.rows.push(Row { round: index + 1, place: place_for(digit), name: names[person] })
      }
    }
  }

  model.open(model.next_round())
  rounds = model.rows.map(row => row.line()).join("\n")
  Sitting { app: start(names.join("\n"), rules, rounds), model }
}

fn Sitting.press(edit self, keys: Str) { @screen = press(edit @app, keys, (80, 8)) }

// Goes across to this person's lane, and then down it.
fn Sitting.highlight(edit self, person: Someone) {
  for _ in 0..2 * names.size {
    if @app.highlighted == person { break }
    @press(if @app.current_lane() == @model.now.places[person] { "j" } else { "l" })
  }

  expect @app.highlighted == person
}

// Presses a key that may bring a question, and returns whether its work goes ahead.
fn Sitting.goes_ahead(edit self, key: Str, asks: Bool, agrees: Bool) -> Bool {
  @press(key)
  expect (@app.question is not none) == asks
  if asks {
    @press(if agrees { "y" } else { "n" })
  }

  agrees or not asks
}

fn Sitting.save(edit self, key: Str, agrees: Bool) {
  is_unfinished = @model.now.places.has(:unplaced) or not clashes(@model.now.places).is_empty()
  if not @goes_ahead(key, is_unfinished, agrees) { return }
  @model.save()
  if key == "p" { @model.printed.push_unique(@model.round) }
  expect @screen.contains("Its lists are in") == @model.printed.has(@model.round)

  // This is what she'll find next week.
  var next_week = Sitting { app: restart(), model: @model }
  next_week.model.open(@model.next_round())
  next_week.compare()
}

fn Sitting.go_to(edit self, key: Str, round: Int?, agrees: Bool) {
  asks = round is not none and @model.now.places != @model.saved
  if @goes_ahead(key, asks, agrees) and round is some(number) {
    @model.open(number)
    expect @screen.contains("sat apart") == (chain_tables(@model.now.places).size >= 2)
  }
}

fn Sitting.perform(edit self, step: Step) {
  rounds = @model.rows.map(row => row.round) + [@model.next_round()]
  round_before = rounds.filter(round => round < @model.round).max()
  match step {
    :send(person, digit) => {
      @highlight(person)
      @press("{digit}")
      @model.send(person, place_for(digit))
    }
    :toggle_absence(person) => {
      @highlight(person)
      @press("a")
      @model.toggle_absence(person)
    }
    :toggle_pin(person) => {
      @highlight(person)
      @press("*")
      @model.toggle_pin(person)
    }
    :nobody_came => for person in 0..6 {
      if @model.now.places[person] is not :absent { @perform(:toggle_absence(person)) }
    }
    :fill => {
      @press("f")
      if @model.now.places.has(:unplaced) { @model.accept_fill(@app.board.places) }
    }
    :seat_as_before => {
      highlighted = @app.highlighted
      @press("r")
      notice = @model.seat_as_before(round_before)
      expect @screen.lines().has(notice) and @app.highlighted == highlighted
    }
    :swap => {
      @press("n")
      is_offered = @screen.contains("Enter: ")
      @press("\r")
      if is_offered { @model.accept_swap(@app.board.places) }
    }
    :arrange => {
      @press("b")
      @model.accept_arrangement(@app.board.places)
      @press("n")
      expect @screen.contains("no swap to offer for anyone")
    }
    :add_table => {
      @press("+")
      @model.add_table()
    }
    :remove_table => {
      @press("-")
      @model.remove_table()
    }
    :undo => {
      @press("u")
      if @model.earlier.pop() is some(layout) { @model.now = layout }
    }
    :save(agrees) => @save("s", agrees)
    :print => @save("p", true)
    :previous_round(agrees) => @go_to("[", round_before, agrees)
    :next_round(agrees) => @go_to("]", rounds.filter(round => round > @model.round).min(), agrees)
    :restart => {
      @app = restart()
      @model.open(@model.next_round())
    }
  }

  @compare()
}

fn Sitting.compare(edit self) {
  @press("")
  expect @app.round == @model.round
  pins = everyone.filter(person => @app.board.is_pinned(person))
  expect Layout { places: @app.board.places, tables: @app.board.tables, pins } == @model.now
  met = @app.board.ties.met.map(meeting => (meeting.pair.first, meeting.pair.second, meeting.times))
  expect met.sorted() == @model.meetings()

  header = @screen.cut('\n').0
  expect header.contains("  {@model.repeats(@model.now.places)} repeat")
  expect header.contains("clash") == (clashes(@model.now.places).size > 0)
  expect header.contains("(not saved)") == (@model.now.places != @model.saved)

  file = io.read_text("club/rounds.csv")
  expect file.lines()[1..].sorted().join("\n")
    == @model.rows.map(row => row.line()).sorted().join("\n")

  expect io.list_names("club").count(name => name.ends_with(".txt")) == @model.printed.size
  for round in @model.printed { @compare_lists(round) }
}

fn Sitting.compare_lists(self, round: Int) {
  lists = io.read_text("club/round-{round}.txt")
  for person, place in @model.recorded(round) {
    pages = lists.split('\x0c').filter(page => page.lines().has(names[person]))
    expect pages.map(page => page.cut_text(" - ").0).join(", ") == match place {
      :at(number) => "Table {number}"
      :unplaced => "Not yet at a table"
      :absent => ""
    }
  }
}

type Past = List<[Digit?; 6]> where it.size <= 3
type Steps = List<Step> where it.size <= 30

fn random_change(edit rng: random.Rng) -> Step {
  match rng.below(34) {
    0..=5 => :send(rng.below(6), rng.below(4))
    6..=10 => :toggle_absence(rng.below(6))
    11..=13 => :fill
    14..=16 => :swap
    17..=19 => :undo
    20 => :add_table
    21 => :remove_table
    22 => :save(true)
    23..=26 => :toggle_pin(rng.below(6))
    27..=29 => :arrange
    30..=32 => :seat_as_before
    else => :nobody_came
  }
}

test "a sitting agrees with the model" (past: Past, steps: Steps) {
  var sitting = Sitting.new(past)
  for step in steps { sitting.perform(step) }
}

// Drawn steps seldom save a round, come back to it and save it again, so these sittings keep doing
// so.
test "a long sitting of corrections agrees with the model" {
  var rng = random.new(each(0..12))
  var sitting = Sitting.new([[1, 2, 1, 2, 1, none], [1, none, 2, 1, 2, 2]])
  for _ in 0..15 {
    for _ in 0..4 { sitting.perform(random_change(edit rng)) }
    agrees = rng.below(4) > 0
    sitting.perform([Step.save(agrees), :print][rng.below(2)])
    leaves = rng.below(2) == 0
    ways: List<Step> = [
      :previous_round(leaves),
      :previous_round(leaves),
      :next_round(leaves),
      :restart,
    ]
    sitting.perform(ways[rng.below(ways.size)])
  }
}

test "a correction agrees with the model, wherever the linked people were saved" {
  spots: List<Digit?> = [none, 0, 1, 2]
  (ann, bo, cy) = (each(0..4), each(0..4), each(0..4))
  var sitting = Sitting.new([[1, 2, 2, 2, 1, 2], [spots[ann], spots[bo], spots[cy], 1, 1, 2]])
  sitting.perform(:previous_round(true))
  corrections: List<Step> = [:fill, :swap, :arrange, :toggle_absence(0), :send(0, 2), :send(1, 0)]
  for correction in corrections {
    var tried = copy sitting
    for step in [correction, :swap, :send(2, 1), :undo, :undo, :fill] { tried.perform(step) }
  }
}

test "r agrees with the model, wherever the linked people sat and wherever they are now" {
  spots: List<Digit?> = [none, 0, 1, 2, 3]
  before: [Digit?; 6] = [spots[each(0..5)], spots[each(0..5)], 1, 1, 2, 3]
  now: [Digit?; 6] = [0, spots[each(0..4)], spots[each(0..5)], 1, 2, 0]
  var sitting = Sitting.new([before, now])
  for step in [Step.previous_round(true), :seat_as_before, :undo] { sitting.perform(step) }
}
