// The people in the workshop.
import unicode
import ./sheet { Mistake, Row, Sheet }

// A person is known by their position in the roster, which is in alphabetical order.
pub type PersonId = Size

pub table Experience | mark: Str {
  beginner           | "○"
  intermediate       | "◐"
  advanced           | "●"
  unknown            | "·"
}

pub type NameLength = full | short

pub data Person { name: Text, experience: Experience }

pub type Roster { pub readonly people: List<Person>, by_name: Map<Text, PersonId> }
  // A name never finds someone else.
  claim every key, person in @by_name {
    person < @people.size and key == unicode.name_key(@people[person].name)
  }

pub fn Roster.parse(text: Str) -> Roster {
  sheet = Sheet.parse(text)
  name_column = sheet.column("name")
  experience_column = sheet.optional_column("experience")
  var people = List<Person>(), seen = Set<Text>()
  for row in sheet.rows {
    name = row.name(name_column)
    if not seen.add(unicode.name_key(name)) { fail row.mistake("{name} is listed twice") }
    experience = if experience_column is some(column) {
      experience_in(row, column)
    } else {
      :unknown
    }

    people.push(Person { name, experience })
  }

  if people.is_empty() {
    fail sheet.header.mistake("there are no names below the headings")
  }

  // Taking accents apart puts É beside E.
  people.sort_by(person => unicode.nfd(unicode.name_key(person.name)))
  var by_name = Map<Text, PersonId>()
  for id, person in people { by_name[unicode.name_key(person.name)] = id }
  Roster { people, by_name }
}

fn experience_in(row: Row, column: Size) -> Experience {
  match row.cell(column).lower_ascii() {
    "beginner" | "1" => :beginner
    "intermediate" | "2" => :intermediate
    "advanced" | "3" => :advanced
    "" => :unknown
    else => fail row.mistake("experience has to be beginner, intermediate, advanced or blank")
  }
}

pub fn Roster.size(self) -> Size { @people.size }

pub fn Roster.name(self, person: PersonId) -> Str { @people[person].name }

pub fn Roster.names(self, people: [PersonId], length: NameLength = :full) -> Text {
  people.map(person => if length is :full { @name(person) } else { @short_name(person) }).join(", ")
}

// Returns the first word of the name, unless someone else's begins with that too.
pub fn Roster.short_name(self, person: PersonId) -> Str {
  word = @name(person).cut(' ').0
  key = unicode.name_key(word)
  is_shared = @people.count(other => unicode.name_key(other.name.cut(' ').0) == key) > 1
  if is_shared { @name(person) } else { word }
}

// Case, and how an accent was typed, make no difference.
pub fn Roster.find(self, name: Str) -> PersonId? { @by_name.get(unicode.name_key(name)) }
