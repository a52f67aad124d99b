import ./sheet { Mistake }

fn parse(rows: Str) -> Rules {
  Rules.parse("keep,first,second\n{rows}", Roster.parse("name\nAnn\nBo\nCy\nDi"))
}

test "each rule is read once, whichever way round it's written" {
  expect parse("together,Bo,ann\nApart,Cy,Di\napart,Di,Cy")
    == Rules { together: [Pair { first: 0, second: 1 }], apart: [Pair { first: 2, second: 3 }] }
}

test "links chain, and join nobody else" {
  party_of = parties(5, parse("together,Ann,Di\ntogether,Bo,Di").together)
  expect party_of[0] == party_of[1] and party_of[1] == party_of[3]
  expect Set.of(party_of).size == 3
}

test "a rule that can't be followed is refused" {
  expect parse("apart,Ann,Bob") fails Mistake { row: 2, message: "Bob isn't on the roster" }
  expect parse(each("apart,Ann,Ann", "near,Ann,Bo", "apart,Ann")) fails Mistake { row: 2, .. }
  expect parse("together,Ann,Bo\napart,Ann,Cy\ntogether,Bo,Cy") fails Mistake {
    row: 3,
    message: "Ann and Cy can't be kept apart, because other rows keep them together",
  }
}

type Someone = Int where 0 <= it < 4
type Keep = together | apart

// A slow model, which spreads out from one person along the links.
fn reached_from(start: PersonId, links: [Pair]) -> Set<PersonId> {
  var reached = Set.of([start])
  for _ in links {
    for link in links {
      if reached.has(link.first) or reached.has(link.second) {
        reached.extend([link.first, link.second])
      }
    }
  }

  reached
}

test "every row becomes a rule, unless the rows contradict each other" (
  rows: List<(Keep, Someone, Someone)>,
) {
  names = ["Ann", "Bo", "Cy", "Di"]
  var text = "", expected = Rules {}
  for (keep, one, other) in rows {
    longer = "{text}{keep.name},{names[one]},{names[other]}\n"
    pair = Pair { first: min(one, other), second: max(one, other) }
    var rules = copy expected
    match keep {
      :together => rules.together.push_unique(pair)
      :apart => rules.apart.push_unique(pair)
    }

    contradicts = rules.apart.any(rule => reached_from(rule.first, rules.together).has(rule.second))
    if one == other or contradicts {
      expect parse(longer) fails Mistake { .. }
    } else {
      expect parse(longer) == rules
      text = longer
      expected = rules
    }
  }
}
