// The rows of rounds.csv as the slow models see them, apart from the program's own reader.
import ./board { Place }

// A table's number, or 0 for Unplaced, as on the keyboard.
pub type Digit = Int where 0 <= it <= 3

pub fn place_for(digit: Digit) -> Place {
  if digit == 0 { :unplaced } else { :at(digit) }
}

pub data Row { round: Int, place: Place, name: Text }

pub fn Row.line(self) -> Text {
  if @place is :at(number) { "{@round},{number},{@name}" } else { "{@round},,{@name}" }
}

// Returns where the rows have each of these people in the round.
pub fn places_in(rows: [Row], round: Int, names: [Text]) -> List<Place> {
  names.map(
    name => rows.first_where(row => row.round == round and row.name == name)?.place
      else Place.absent
  )
}
