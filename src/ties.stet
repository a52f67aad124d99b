// What bears on who should sit with whom. Only the meetings can change during a round.
import ./board { Table }
import ./pairs { Pair, Party, Rules }
import ./roster { PersonId }

// Two people who have shared a table, and in how many rounds.
pub data Meeting { pair: Pair, times: Size }

pub type Ties {
  pub readonly party_of: List<Party>,
  pub readonly together: List<Pair>,
  pub readonly apart: List<Pair>,
  pub readonly hosts: Map<PersonId, Table>,
  pub readonly met: List<Meeting>,
}
  claim every meeting in @met { meeting.pair.is_among(@party_of.size) }
  claim every pair in @apart { pair.is_among(@party_of.size) }
  // People who must stay together are in one party.
  claim every link in @together {
    link.is_among(@party_of.size) and @party_of[link.first] == @party_of[link.second]
  }
  // Nothing but a chain of those links puts two people in one party.
  claim every one, party in @party_of {
    every other, other_party in @party_of {
      (party == other_party) == pairs.are_chained(@together, one, other)
    }
  }

pub fn Ties.new(people: Size, rules: Rules = Rules {}, take met: List<Meeting> = []) -> Ties {
  require every pair in rules.apart { pair.is_among(people) }
  require every meeting in met { meeting.pair.is_among(people) }
  claim result.together == rules.together and result.apart == rules.apart and result.met == met
  claim result.party_of.size == people and result.hosts == rules.hosts

  Ties {
    party_of: pairs.parties(people, rules.together),
    together: rules.together,
    apart: rules.apart,
    hosts: rules.hosts,
    met,
  }
}

pub fn Ties.with_meetings(self, take met: List<Meeting>) -> Ties {
  require every meeting in met { meeting.pair.is_among(@party_of.size) }

  Ties { ..copy self, met }
}
