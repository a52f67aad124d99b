import ./sheet { Mistake }

fn parse(rows: Str) -> Rules {
  Rules.parse("keep,first,second\n{rows}", Roster.parse("name\nAnn\nBo\nCy\nDi"))
}

test "each rule is read once, whichever way round it's written" {
  expect parse("together,Bo,ann\nApart,Cy,Di\napart,Di,Cy")
    == Rules { together: [Pair { first: 0, second: 1 }], apart: [Pair { first: 2, second: 3 }] }
}

test "links chain, and join nobody else" {
  party_of = parties(5, parse("together,Ann,Di\ntogether,Bo,Di").together)
  expect party_of[0] == party_of[1] and party_of[1] == party_of[3]
  expect Set.of(party_of).size == 3
}

test "a rule that can't be followed is refused" {
  expect parse("apart,Ann,Bob") fails Mistake { row: 2, message: "Bob isn't on the roster" }
  expect parse(each("apart,Ann,Ann", "near,Ann,Bo", "apart,Ann")) fails Mistake { row: 2, .. }
  expect parse("together,Ann,Bo\napart,Ann,Cy\ntogether,Bo,Cy") fails Mistake {
    row: 3,
    message: "Ann and Cy can't be kept apart, because other rows keep them together",
  }
}
