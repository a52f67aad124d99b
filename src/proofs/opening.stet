// The proof that `links_kept_by` links just the people that `stay_linked` names.
part of opening

spec fn is_split(seats: [Seat], party_of: [Party], party: Party) -> Bool {
  any one in seats {
    any other in seats {
      party_of.get(one.person) == party
        and party_of.get(other.person) == party
        and one.table != other.table
    }
  }
}

// Whether they're of one party, and were in one lane.
spec fn share_a_lane(party_of: [Party], one: Seat, other: Seat) -> Bool {
  party_of.get(one.person) == party_of.get(other.person) and one.table == other.table
}

spec fn is_joined(links: [Pair], first: PersonId, second: PersonId) -> Bool {
  first == second or links.has(Pair { first, second })
}

spec fn share_a_hub(links: [Pair], one: PersonId, other: PersonId) -> Bool {
  any hub: PersonId { is_joined(links, hub, one) and is_joined(links, hub, other) }
}

// This is `stay_linked`, in terms of each person's party.
spec fn in_one_part(seats: [Seat], party_of: [Party], one: PersonId, other: PersonId) -> Bool {
  one < party_of.size
    and other < party_of.size
    and party_of[one] == party_of[other]
    and (one == other
      or not is_split(seats, party_of, party_of[one])
      or sat_together(seats, one, other))
}

proof fn kept_links_are_exact(
  kept: [Pair],
  remade: [Pair],
  links: [Pair],
  seats: [Seat],
  party_of: [Party],
) {
  require history.seats_nobody_twice(seats)
  require every seat in seats { seat.person < party_of.size }
  require every one, party in party_of {
    every other, other_party in party_of {
      (party == other_party) == are_chained(links, one, other)
    }
  }

  require every link in kept { in_one_part(seats, party_of, link.first, link.second) }
  require keeps_whole_parties(kept, links, seats, party_of)
  require every link in remade { kept.has(link) }
  require every one in seats {
    every other in seats {
      if is_split(seats, party_of, party_of[one.person]) and share_a_lane(party_of, one, other) {
        share_a_hub(remade, one.person, other.person)
      }
    }
  }

  claim every one in 0..party_of.size {
    every other in 0..party_of.size {
      are_chained(kept, one, other) == stay_linked(links, seats, one, other)
    }
  }

  prove every person, party in party_of {
    is_split(seats, party_of, party) == sat_apart(links, seats, person)
  }

  chains_stay_in_one_part(kept, seats, party_of)
  whole_parties_stay_chained(kept, links, seats, party_of)
  prove every one: PersonId {
    every other: PersonId {
      if share_a_hub(remade, one, other) { are_chained(kept, one, other) }
    }
  } by {
    pairs.chains_join_up(kept)
  }
}

spec fn keeps_whole_parties(kept: [Pair], links: [Pair], seats: [Seat], party_of: [Party]) -> Bool {
  every link in links {
    link.is_among(party_of.size)
      and party_of[link.first] == party_of[link.second]
      and (is_split(seats, party_of, party_of[link.first]) or kept.has(link))
  }
}

proof fn chains_stay_in_one_part(links: [Pair], seats: [Seat], party_of: [Party]) {
  require history.seats_nobody_twice(seats)
  require every link in links { in_one_part(seats, party_of, link.first, link.second) }
  claim every one in 0..party_of.size {
    every other in 0..party_of.size {
      if are_chained(links, one, other) { in_one_part(seats, party_of, one, other) }
    }
  }

  prove every one in seats {
    every other in seats { one.person != other.person or one.table == other.table }
  }

  if links.size > 0 {
    chains_stay_in_one_part(links[..links.size - 1], seats, party_of)
  }
}

proof fn whole_parties_stay_chained(kept: [Pair], links: [Pair], seats: [Seat], party_of: [Party]) {
  require keeps_whole_parties(kept, links, seats, party_of)
  claim every one in 0..party_of.size {
    every other in 0..party_of.size {
      if are_chained(links, one, other) {
        party_of[one] == party_of[other]
          and (is_split(seats, party_of, party_of[one]) or are_chained(kept, one, other))
      }
    }
  }

  pairs.chains_join_up(kept)
  if links.size > 0 {
    whole_parties_stay_chained(kept, links[..links.size - 1], seats, party_of)
  }
}
