// Where everyone is in one round.
import ./pairs { Pair, Party }
import ./roster { PersonId }
import ./ties { Meeting, Ties }

// The number on a table.
pub type Table = Int where it >= 1

// How many tables or people there are, where there has to be at least one.
pub type Count = Int where it >= 1

// Each place is a lane on the screen.
pub type Place = unplaced | at(Table) | absent

// One party goes from a table to another, and some come back in exchange.
pub data Swap { from: Table, to: Table, going: Party, coming: List<Party> }

// The members of a party who share a lane.
pub data Part { party: Party, lane: Place }

pub type Board {
  pub readonly ties: Frozen<Ties>,
  pub readonly tables: List<Table>,
  pub readonly places: List<Place>,
  // Those whom the leader has pinned.
  pins: List<PersonId> = [],
}
  // Everyone has a place.
  claim @places.size == @ties.party_of.size
  claim every method { keeps_links(@ties.party_of, old @places, @places) }
  claim every method { identical(@ties, old @ties) }
  // No two tables have the same number.
  claim every i in 0..@tables.size {
    every j in 0..i { @tables[j] != @tables[i] }
  }
  // Nobody sits at a table that isn't on the board.
  claim every place in @places {
    if place is :at(number) { @tables.has(number) }
  }
  // A pin ends with its person's seat.
  claim every person in @pins { @places.get(person) is some(:at(_)) }

pub spec fn sit_together(places: [Place], pair: Pair) -> Bool {
  pair.first < places.size
    and pair.second < places.size
    and places[pair.first] is :at(_)
    and places[pair.first] == places[pair.second]
}

pub spec fn sits_at(party_of: [Party], places: [Place], party: Party, number: Table) -> Bool {
  any person, place in places { party_of.get(person) == party and place == :at(number) }
}

// Whether this party is at two or more tables. Unplaced isn't a table.
pub spec fn sits_apart(party_of: [Party], places: [Place], party: Party) -> Bool {
  any one, place in places {
    any other, other_place in places {
      party_of.get(one) == party
        and party_of.get(other) == party
        and place is :at(_)
        and other_place is :at(_)
        and place != other_place
    }
  }
}

// Linked people who shared a lane still do, unless one has left or come. And a party is at two
// tables only if it was before.
pub spec fn keeps_links(party_of: [Party], before: [Place], after: [Place]) -> Bool {
  before.size == after.size
    and (every one, was in before {
      every other, other_was in before {
        if party_of.get(one) == party_of.get(other) and was == other_was and was is not :absent {
          after[one] == after[other] or after[one] is :absent or after[other] is :absent
        }
      }
    })
    and every party: Party {
      if sits_apart(party_of, after, party) { sits_apart(party_of, before, party) }
    }
}

// Nobody who is pinned has moved. Those linked to them at their table stay by `keeps_links`.
pub spec fn keeps_pins(board: Board, after: [Place]) -> Bool {
  every person, was in board.places {
    if board.is_pinned(person) { after.get(person) == was }
  }
}

pub spec fn ends_no_pin(before: Board, after: Board) -> Bool {
  before.places.size == after.places.size and every person in 0..before.places.size {
    if before.is_pinned(person) { after.is_pinned(person) }
  }
}

// Everyone starts unplaced, with no tables.
pub fn Board.new(take ties: Ties) -> Board {
  claim identical(result.ties, Frozen.of(old ties)) and result.tables.is_empty()
  claim every place in result.places { place is :unplaced }

  places = List.filled(ties.party_of.size, Place.unplaced)
  Board { ties: Frozen.of(ties), tables: [], places }
}

// Returns the same seating under other ties, which have to link the same people.
pub fn Board.with_ties(take self, take ties: Frozen<Ties>) -> Board {
  proved require ties.party_of == @ties.party_of

  Board { ties, tables: @tables, places: @places, pins: @pins }
}

// Returns the board with everyone in these places, even if that leaves a party at several tables.
// It has none of the leader's pins.
pub fn Board.with_places(take self, take places: List<Place>) -> Board {
  require places.size == @places.size and places.all(place => @has_lane(place))

  Board { ties: @ties, tables: @tables, places }
}

// Returns the board after a step that moves many people at once. Nobody loses their seat, so the
// pins stay.
pub fn Board.reseated(self, take places: List<Place>) -> Board {
  proved require keeps_links(@ties.party_of, @places, places)
  proved require every person, place in places {
    @has_lane(place) and if @places[person] is :at(_) { place is :at(_) }
  }

  Board { ..copy self, places }
}

pub fn Board.has_lane(self, lane: Place) -> Bool {
  if lane is :at(number) { @tables.has(number) } else { true }
}

pub fn Board.lanes(self) -> List<Place> {
  // Everyone is in exactly one of the lanes.
  claim every place in @places { result.has(place) }
  claim every i in 0..result.size {
    every j in 0..i { result[j] != result[i] }
  }

  var lanes: List<Place> = [:unplaced]
  lanes.append(@tables.map(number => Place.at(number)))
  lanes.push(:absent)
  lanes
}

pub fn Board.members(self, lane: Place) -> List<PersonId> {
  // A lane lists the people who are in it, once each, and nobody else.
  claim every person, place in @places { result.has(person) == (place == lane) }
  claim every person in result { person < @places.size }
  claim every i in 1..result.size { result[i - 1] < result[i] }

  var members = List<PersonId>()
  for person, place in @places {
    if place == lane { members.push(person) }
  }

  members
}

pub fn Board.head_count(self, lane: Place) -> Size { @places.count(place => place == lane) }

pub fn Board.is_here(self, person: PersonId) -> Bool { @places[person] is not :absent }

pub fn Board.are_linked(self, one: PersonId, other: PersonId) -> Bool {
  @ties.party_of[one] == @ties.party_of[other]
}

// Returns the tables that this person's party is at. Only a saved round can bring more than one.
pub fn Board.party_tables(self, person: PersonId) -> List<Table> {
  require person < @places.size
  claim every number: Table {
    result.has(number) == sits_at(@ties.party_of, @places, @ties.party_of[person], number)
  }

  claim (result.size > 1) == sits_apart(@ties.party_of, @places, @ties.party_of[person])

  var numbers = List<Table>()
  for other, place in @places {
    if @are_linked(person, other) and place is :at(number) { numbers.push_unique(number) }
  }

  numbers
}

pub fn Board.is_split(self, person: PersonId) -> Bool { @party_tables(person).size > 1 }

// Returns the table of this person's party, if it's at just one.
pub fn Board.home_table(self, person: PersonId) -> Table? {
  if @party_tables(person) is [number] { number } else { none }
}

pub fn Board.part_of(self, person: PersonId) -> Part {
  Part { party: @ties.party_of[person], lane: @places[person] }
}

// Returns the members of this person's party who are in their lane.
pub fn Board.part_members(self, person: PersonId) -> List<PersonId> {
  claim every other in result { other < @places.size }
  claim every other in 0..@places.size {
    result.has(other) == (@are_linked(person, other) and @places[other] == @places[person])
  }

  var members = List<PersonId>()
  for other, place in @places {
    if @are_linked(person, other) and place == @places[person] { members.push(other) }
  }

  members
}

// Returns those who go when this person is moved: all of their party who are here, or just their
// own part of it while it's split.
pub fn Board.movers(self, person: PersonId) -> List<PersonId> {
  require person < @places.size
  claim every other in result { other < @places.size }
  claim every other, place in @places {
    result.has(other)
      == (@are_linked(person, other)
        and place is not :absent
        and (place == @places[person]
          or not sits_apart(@ties.party_of, @places, @ties.party_of[person])))
  }

  is_split = @is_split(person)
  var movers = List<PersonId>()
  for other, place in @places {
    if @are_linked(person, other) and place is not :absent {
      if not is_split or place == @places[person] { movers.push(other) }
    }
  }

  movers
}

// Whether this person is a host, and at their own table.
pub fn Board.is_hosting(self, person: PersonId) -> Bool {
  @ties.hosts.get(person) is some(number) and @places[person] == :at(number)
}

pub fn Board.is_pinned(self, person: PersonId) -> Bool { @pins.has(person) or @is_hosting(person) }

// A pin holds its person, and those linked to them at their table.
pub fn Board.is_held(self, person: PersonId) -> Bool {
  @part_members(person).any(member => @is_pinned(member))
}

pub fn Board.toggle_pin(edit self, person: PersonId) {
  require @places.get(person) is some(:at(_))
  claim @places == old @places

  if @pins.has(person) { @pins.retain(other => other != person) } else { @pins.push(person) }
}

pub fn Board.share_a_table(self, pair: Pair) -> Bool {
  @places[pair.first] is :at(_) and @places[pair.first] == @places[pair.second]
}

// Returns the keep-apart rules that are broken.
pub fn Board.clashes(self) -> List<Pair> { @ties.apart.filter(pair => @share_a_table(pair)) }

// Returns the pairs who share a table and have done so before.
pub fn Board.repeats(self) -> List<Meeting> {
  @ties.met.filter(meeting => @share_a_table(meeting.pair))
}

// A pair counts once for each time that they've met.
pub fn Board.repeat_count(self) -> Int { @repeats().sum(meeting => meeting.times) }

pub fn Board.move(edit self, person: PersonId, to: Place) {
  require person < @places.size and @is_here(person)
  require @has_lane(to) and to is not :absent
  claim @places.size == (old @places).size

  // It takes all of their party who are here, or from a party that sits apart, those in their lane.
  spec party_of = (old @ties).party_of
  spec was_apart = sits_apart(party_of, old @places, party_of[person])
  claim every other, was in old @places {
    goes = if was_apart { was == (old @places)[person] } else { was is not :absent }
    @places[other] == if @are_linked(person, other) and goes { to } else { was }
  }

  // Those who stay keep their pins.
  claim every other, was in old @places {
    if (old self).is_pinned(other) and @places[other] == was { @is_pinned(other) }
  }

  movers = Set.of(@movers(person))
  @places =
    List.filled_by(@places.size, other => if movers.has(other) { to } else { @places[other] })
  unpin_the_unseated(edit @pins, @places)
}

fn unpin_the_unseated(edit pins: List<PersonId>, places: [Place]) {
  pins.retain(person => places[person] is :at(_))
}

pub fn Board.mark_absent(edit self, person: PersonId) {
  // Nobody else's place changes, even if they're linked to this person.
  claim every other, was in old @places {
    @places[other] == if other == person { :absent } else { was }
  }

  @places[person] = :absent
  unpin_the_unseated(edit @pins, @places)
}

pub fn Board.mark_present(edit self, person: PersonId) {
  require person < @places.size and not @is_here(person)

  // They're here, and nobody else's place changes, so the rest of the absent stay absent.
  claim @is_here(person)
  claim every other, was in old @places { other == person or @places[other] == was }

  // They join their party's table if it's at just one, and are otherwise unplaced.
  spec party = (old @ties).party_of[person]
  claim every number: Table {
    (@places[person] == :at(number))
      == (sits_at(@ties.party_of, old @places, party, number)
        and not sits_apart(@ties.party_of, old @places, party))
  }

  @places[person] = if @home_table(person) is some(number) { :at(number) } else { :unplaced }
}

pub fn Board.place_after(self, swap: Swap, person: PersonId) -> Place {
  (place, party) = (@places[person], @ties.party_of[person])
  if place == :at(swap.from) and party == swap.going { return :at(swap.to) }
  if place == :at(swap.to) and swap.coming.has(party) { return :at(swap.from) }
  place
}

pub fn Board.is_moved_by(self, swap: Swap, person: PersonId) -> Bool {
  @place_after(swap, person) != @places[person]
}

pub fn Board.swapped(self, swap: Swap) -> Board {
  require @tables.has(swap.from) and @tables.has(swap.to)
  claim identical(result.ties, @ties) and result.places.size == @places.size
  claim every person, place in result.places { place == @place_after(swap, person) }
  claim keeps_links(@ties.party_of, @places, result.places)

  // Nobody loses their seat, and nobody who is absent or unplaced is given one.
  claim every person, was in @places {
    if was is :at(_) { result.places[person] is :at(_) } else { result.places[person] == was }
  }

  Board { ..copy self, places: List.filled_by(@places.size, person => @place_after(swap, person)) }
}

// Does nothing if the board has that table already.
pub fn Board.add_table(edit self, number: Table) {
  claim @tables.has(number) and @places == old @places

  if not @tables.has(number) { @tables.push(number) }
}

pub fn Board.free_table_number(self) -> Table {
  var number: Table = 1
  while @tables.has(number) { number += 1 }
  number
}

pub fn Board.remove_last_table(edit self) {
  require not @tables.is_empty()
  claim @tables == (old @tables)[..(old @tables).size - 1]

  // Its people become unplaced, and nobody else moves.
  claim @places.size == (old @places).size
  claim every person, was in old @places {
    @places[person] == if was is :at(number) and not @tables.has(number) { :unplaced } else { was }
  }

  removed = Place.at(@tables.remove(@tables.size - 1))
  @places = @places.map(place => if place == removed { Place.unplaced } else { place })
  unpin_the_unseated(edit @pins, @places)
}
