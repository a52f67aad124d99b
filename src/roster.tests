fn names(text: Str) -> List<Text> { Roster.parse(text).people.map(person => person.name) }

test "people are in alphabetical order, with their experience" {
  expect Roster.parse("name,experience\nZoe,Advanced\nÉmile,2\nann,beginner\nBo\n").people == [
    Person { name: "ann", experience: :beginner },
    Person { name: "Bo", experience: :unknown },
    Person { name: "Émile", experience: :intermediate },
    Person { name: "Zoe", experience: :advanced },
  ]
}

test "it reads what spreadsheets write" {
  expect names("\u{feff}Email;Name\r\na@x; Lee, Ann \r\n;\r\n\r\nb@x;Bo\r\n") == ["Bo", "Lee, Ann"]
  expect names("name\n\"Lee, Ann\"") == ["Lee, Ann"]
}

test "a name is found however it's typed" {
  roster = Roster.parse("name\nAnn\nZoé")
  expect roster.find("ZOE\u{301}") == 1 and roster.find("Zoe") is none
}

test "a mistake is reported with its row" {
  expect names("name\nAnn\n\nann") fails Mistake { row: 4, message: "ann is listed twice" }
  expect names("name,experience\n,1") fails Mistake { row: 2, message: "a name is missing" }
  expect names("name,experience\nAnn,lots") fails Mistake { row: 2, .. }
  expect names("name\nLee, Ann") fails Mistake { row: 2, .. }
  expect names("name\n\"Ann\nLee\"") fails Mistake { row: 2, .. }
  expect names("name\n\"Ann") fails Mistake { row: 2, .. }
  expect names(each("", "name\n", "Ann\nBo")) fails Mistake { row: 1, .. }
}

test "any text is read or refused" (rows: Text) {
  roster = Roster.parse("name,experience\n{rows}") catch _ { return }
  for id, person in roster.people { expect roster.find(person.name) == id }
}

test "a short name is never ambiguous" {
  roster = Roster.parse("name\nAnn Lee\nAnn Roy\nBo Chen")
  expect roster.short_name(0) == "Ann Lee" and roster.short_name(2) == "Bo"
}

test "first names that differ only in how they were typed are the same first name" {
  (one, other) = each(("ann lee", "Ann Roy"), ("Zoé Lee", "Zoe\u{301} Roy"))
  roster = Roster.parse("name\n{one}\n{other}")
  expect roster.short_name(0) == one and roster.short_name(1) == other
}
