// Where everyone is in one round.
import ./roster { PersonId }

// The number on a table.
pub type Table = Int where it >= 1

// Each place is a lane on the screen.
pub type Place = unplaced | at(Table) | absent

pub type Board { pub readonly tables: List<Table>, pub readonly places: List<Place> }
  // No two tables have the same number.
  claim every i in 0..@tables.size {
    every j in 0..i { @tables[j] != @tables[i] }
  }
  // Nobody sits at a table that isn't on the board.
  claim every place in @places {
    if place is :at(number) { @tables.has(number) }
  }

// Everyone starts unplaced, with no tables.
pub fn Board.new(people: Size) -> Board {
  Board { tables: [], places: List.filled(people, Place.unplaced) }
}

pub fn Board.has_lane(self, lane: Place) -> Bool {
  if lane is :at(number) { @tables.has(number) } else { true }
}

pub fn Board.lanes(self) -> List<Place> {
  // Everyone is in exactly one of the lanes.
  claim every place in @places { result.has(place) }
  claim every i in 0..result.size {
    every j in 0..i { result[j] != result[i] }
  }

  var lanes: List<Place> = [:unplaced]
  lanes.append(@tables.map(number => Place.at(number)))
  lanes.push(:absent)
  lanes
}

pub fn Board.members(self, lane: Place) -> List<PersonId> {
  // A lane lists the people who are in it, once each, and nobody else.
  claim every person, place in @places { result.has(person) == (place == lane) }
  claim every person in result { person < @places.size }
  claim every i in 1..result.size { result[i - 1] < result[i] }

  var members = List<PersonId>()
  for person, place in @places {
    if place == lane { members.push(person) }
  }

  members
}

pub fn Board.head_count(self, lane: Place) -> Size { @places.count(place => place == lane) }

pub fn Board.move(edit self, person: PersonId, to: Place) {
  require person < @places.size and @has_lane(to)
  claim @places.size == (old @places).size
  claim every other, was in old @places {
    @places[other] == if other == person { to } else { was }
  }

  @places[person] = to
}

// Does nothing if the board has that table already.
pub fn Board.add_table(edit self, number: Table) {
  claim @tables.has(number) and @places == old @places

  if not @tables.has(number) { @tables.push(number) }
}

pub fn Board.free_table_number(self) -> Table {
  var number: Table = 1
  while @tables.has(number) { number += 1 }
  number
}

pub fn Board.remove_last_table(edit self) {
  require not @tables.is_empty()

  // Its people become unplaced, and nobody else moves.
  claim @places.size == (old @places).size
  claim every person, was in old @places {
    @places[person] == if was is :at(number) and not @tables.has(number) { :unplaced } else { was }
  }

  removed = Place.at(@tables.remove(@tables.size - 1))
  @places = @places.map(place => if place == removed { Place.unplaced } else { place })
}
