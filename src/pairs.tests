import ./fixtures { reached_from }
import ./sheet { Mistake }

fn parse(rows: Str) -> Rules {
  Rules.parse("keep,first,second\n{rows}", Roster.parse("name\nAnn\nBo\nCy\nDi"))
}

test "each rule is read once, whichever way round it's written" {
  expect parse("together,Bo,ann\nApart,Cy,Di\napart,Di,Cy")
    == Rules { together: [Pair { first: 0, second: 1 }], apart: [Pair { first: 2, second: 3 }] }
}

test "links chain, and join nobody else" {
  party_of = parties(5, parse("together,Ann,Di\ntogether,Bo,Di").together)
  expect party_of[0] == party_of[1] and party_of[1] == party_of[3]
  expect Set.of(party_of).size == 3
}

test "a rule that can't be followed is refused" {
  expect parse("apart,Ann,Bob") fails Mistake { row: 2, message: "Bob isn't on the roster" }
  expect parse(each("apart,Ann,Ann", "near,Ann,Bo", "apart,Ann")) fails Mistake { row: 2, .. }
  expect parse("together,Ann,Bo\napart,Ann,Cy\ntogether,Bo,Cy") fails Mistake {
    row: 3,
    message: "Ann and Cy can't be kept apart, because other rows keep them together",
  }
}

test "a table may have several hosts, and a row may be repeated" {
  expect parse("at,Ann,2\nAt,bo,2\nat,Ann,2\nat,Di,101").hosts
    == Map.of_pairs([(0, 2), (1, 2), (3, 101)])
}

test "a host needs a name from the roster, and a table from 1" {
  expect parse("at,Zed,1") fails Mistake { row: 2, message: "Zed isn't on the roster" }
  expect parse("at,Ann," + each("0", "-1", "1.5", "Bo", "", "99999999999999999999")) fails Mistake {
    row: 2,
    message: "a host's table has to be a number, from 1",
  }
}

test "of two hosts' rows that contradict each other, the later is refused" {
  expect parse("at,Ann,1\nat,Bo,2\ntogether,Ann,Bo") fails Mistake {
    row: 3,
    message: "Bo can't be at table 2, because other rows keep them at table 1",
  }

  expect parse("at,Ann,1\nat,Bo,1\ntogether,Bo,Cy\napart,Ann,Cy") fails Mistake {
    row: 3,
    message: "Ann and Cy would both be at table 1, but must be kept apart",
  }
}

type Someone = Int where 0 <= it < 4
type Keep = together | apart | at

// Whether some table would get both of a pair who must be kept apart, or someone gets two tables.
fn hosts_contradict(rules: Rules, hosts: [(PersonId, Table)]) -> Bool {
  hosts.any(((one, table)) => hosts.any(((other, other_table)) => {
    (set, other_set) = (reached_from(one, rules.together), reached_from(other, rules.together))
    if table != other_table { return set.has(other) }
    rules.apart.any(rule => set.has(rule.first) and other_set.has(rule.second))
  }))
}

test "every row becomes a rule, unless the rows contradict each other" (
  rows: List<(Keep, Someone, Someone)>,
) {
  names = ["Ann", "Bo", "Cy", "Di"]
  var text = "", expected = Rules {}, expected_hosts = List<(PersonId, Table)>()
  for (keep, one, other) in rows {
    table = other % 2 + 1
    last_cell = if keep is :at { "{table}" } else { "{names[other]}" }
    longer = "{text}{keep.name},{names[one]},{last_cell}\n"
    pair = Pair { first: min(one, other), second: max(one, other) }
    var rules = copy expected, hosts = copy expected_hosts
    match keep {
      :together => rules.together.push_unique(pair)
      :apart => rules.apart.push_unique(pair)
      :at => {
        rules.hosts[one] = table
        hosts.push_unique((one, table))
      }
    }

    contradicts = rules.apart.any(rule => reached_from(rule.first, rules.together).has(rule.second))
    if (one == other and keep is not :at) or contradicts or hosts_contradict(rules, hosts) {
      expect parse(longer) fails Mistake { .. }
    } else {
      expect parse(longer) == rules
      text = longer
      expected = rules
      expected_hosts = hosts
    }
  }
}
