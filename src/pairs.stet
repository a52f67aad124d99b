// The pairs who must stay together or apart, and the hosts, who have the same table every week.
import ./board { Table }
import ./roster { PersonId, Roster }
import ./sheet { Row, Sheet }

pub data Pair { first: PersonId, second: PersonId }

pub data Rules {
  together: List<Pair> = [],
  apart: List<Pair> = [],
  hosts: Map<PersonId, Table> = Map(),
}

type HostRow { person: PersonId, table: Table, row: Row }

// People who are linked, directly or through others, form a party. Someone with no links is a party
// of one.
pub type Party = Size

pub fn Pair.has(self, person: PersonId) -> Bool { @first == person or @second == person }

pub fn Pair.other(self, person: PersonId) -> PersonId {
  if @first == person { @second } else { @first }
}

pub fn Pair.is_among(self, people: Size) -> Bool { @first < people and @second < people }

// Returns those whom these rules name with this person.
pub fn partners(rules: [Pair], person: PersonId) -> List<PersonId> {
  rules.filter(pair => pair.has(person)).map(pair => pair.other(person))
}

// Whether a chain of links leads from one person to the other. It either does without the last
// link, or crosses it once, in one direction or the other.
pub spec fn are_chained(links: [Pair], one: PersonId, other: PersonId) -> Bool {
  last = links.last() else return one == other
  rest = links[..links.size - 1]
  are_chained(rest, one, other)
    or (are_chained(rest, one, last.first) and are_chained(rest, last.second, other))
    or (are_chained(rest, one, last.second) and are_chained(rest, last.first, other))
}

// A link is a chain, and a chain can be empty, turned around or joined to another.
pub proof fn chains_join_up(links: [Pair]) {
  claim every one: PersonId { are_chained(links, one, one) }
  claim every link in links { are_chained(links, link.first, link.second) }
  claim every one: PersonId {
    every other: PersonId {
      are_chained(links, one, other) == are_chained(links, other, one)
    }
  }

  claim every one: PersonId {
    every middle: PersonId {
      every other: PersonId {
        if are_chained(links, one, middle) and are_chained(links, middle, other) {
          are_chained(links, one, other)
        }
      }
    }
  }

  if links.size > 0 { chains_join_up(links[..links.size - 1]) }
}

// Returns each person's party.
pub fn parties(people: Size, together: [Pair]) -> List<Party> {
  require every link in together { link.is_among(people) }
  claim result.size == people
  claim every link in together { result[link.first] == result[link.second] }

  // Links chain, and nothing else puts two people in one party.
  claim every one in 0..people {
    every other in 0..people {
      (result[one] == result[other]) == are_chained(together, one, other)
    }
  }

  var party_of: List<Party> = List.filled_by(people, person => person)
  for done, link in together {
    invariant every one in 0..people {
      every other in 0..people {
        (party_of[one] == party_of[other]) == are_chained(together[..done], one, other)
      }
    }

    (kept, merged) = (party_of[link.first], party_of[link.second])
    party_of = party_of.map(party => if party == merged { kept } else { party })
  }

  party_of
}

// A name that isn't on the roster is refused, since a misspelling would otherwise drop a rule.
pub fn Rules.parse(text: Str, roster: Roster) -> Rules {
  claim if succeeds {
    every pair in result.apart { not are_chained(result.together, pair.first, pair.second) }
  }

  sheet = Sheet.parse(text)
  (keep, first, second) = (sheet.column("keep"), sheet.column("first"), sheet.column("second"))
  var together = Set<Pair>(), apart = Map<Pair, Row>(), host_rows = List<HostRow>()
  for row in sheet.rows {
    one = person_in(row, first, roster)
    kind = row.cell(keep).lower_ascii()
    if kind == "at" {
      host_rows.push(HostRow { person: one, table: table_in(row, second), row })
      continue
    }

    other = person_in(row, second, roster)
    if one == other { fail row.mistake("{roster.name(one)} is named twice") }
    pair = Pair { first: min(one, other), second: max(one, other) }
    match kind {
      "together" => _ = together.add(pair)
      "apart" => apart[pair] = row
      else => fail row.mistake("keep has to be together, apart or at")
    }
  }

  party_of = parties(roster.size(), together.keys())
  for pair, row in apart {
    if party_of[pair.first] == party_of[pair.second] {
      names = "{roster.name(pair.first)} and {roster.name(pair.second)}"
      fail row.mistake("{names} can't be kept apart, because other rows keep them together")
    }
  }

  hosts = hosts_in(host_rows, party_of, apart.keys(), roster)
  Rules { together: together.keys(), apart: apart.keys(), hosts }
}

// Refuses a row that contradicts an earlier one, given who must stay together or apart.
fn hosts_in(
  rows: [HostRow],
  party_of: [Party],
  apart: [Pair],
  roster: Roster,
) -> Map<PersonId, Table> {
  var party_tables = Map<Party, Table>()
  for host in rows {
    party = party_of[host.person]
    if party_tables.get(party) is some(table) and table != host.table {
      name = roster.name(host.person)
      fail host.row.mistake(
        "{name} can't be at table {host.table}, because other rows keep them at table {table}"
      )
    }

    party_tables[party] = host.table
    for pair in apart {
      if [pair.first, pair.second].all(person => party_tables.get(party_of[person]) == host.table) {
        names = "{roster.name(pair.first)} and {roster.name(pair.second)}"
        fail host.row.mistake("{names} would both be at table {host.table}, but must be kept apart")
      }
    }
  }

  Map.of(rows, host => (host.person, host.table))
}

fn table_in(row: Row, column: Size) -> Table {
  if row.cell(column).to_int() is some(number) and number >= 1 { return number }
  fail row.mistake("a host's table has to be a number, from 1")
}

fn person_in(row: Row, column: Size, roster: Roster) -> PersonId {
  name = row.name(column)
  roster.find(name) else fail row.mistake("{name} isn't on the roster")
}
