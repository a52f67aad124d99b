// What bears on who should sit with whom. It stays the same throughout a round.
import ./pairs { Pair, Party, Rules }

pub type Ties {
  pub readonly party_of: List<Party>,
  pub readonly together: List<Pair>,
  pub readonly apart: List<Pair>,
}
  claim every pair in @apart { pair.is_among(@party_of.size) }
  // People who must stay together are in one party.
  claim every link in @together {
    link.is_among(@party_of.size) and @party_of[link.first] == @party_of[link.second]
  }

pub fn Ties.new(people: Size, rules: Rules = Rules {}) -> Ties {
  require every pair in rules.apart { pair.is_among(people) }
  claim result.together == rules.together and result.apart == rules.apart

  Ties {
    party_of: pairs.parties(people, rules.together),
    together: rules.together,
    apart: rules.apart,
  }
}
