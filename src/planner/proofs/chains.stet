// Facts about chains of links.
part of rules

pub proof fn reaches_with_more(visits: [List<Bool>], from: Int, to: Int, links: Int, more: Int) {
  require reaches(visits, from, to, links), links <= more
  decreases links
  claim reaches(visits, from, to, more)

  if from != to {
    prove every via in 0..visits.size {
      if reaches(visits, from, via, links - 1) { reaches(visits, from, via, more - 1) }
    } by {
      reaches_with_more(visits, from, via, links - 1, more - 1)
    }
  }
}

proof fn chains_join(
  visits: [List<Bool>],
  from: Int,
  middle: Int,
  to: Int,
  first: Int,
  second: Int,
) {
  require first >= 0, second >= 0
  require reaches(visits, from, middle, first), reaches(visits, middle, to, second)
  decreases second
  claim reaches(visits, from, to, first + second)

  if middle == to {
    reaches_with_more(visits, from, to, first, first + second)
  } else {
    prove every via in 0..visits.size {
      if reaches(visits, middle, via, second - 1) { reaches(visits, from, via, first + second - 1) }
    } by {
      chains_join(visits, from, middle, via, first, second - 1)
    }
  }
}

proof fn chain_reverses(visits: [List<Bool>], from: Int, to: Int, links: Int) {
  require reaches(visits, from, to, links)
  decreases links
  claim reaches(visits, to, from, links)

  if from != to {
    prove every via in 0..visits.size {
      if reaches(visits, from, via, links - 1) and are_linked(visits, via, to) {
        reaches(visits, to, from, links)
      }
    } by {
      chain_reverses(visits, from, via, links - 1)
      chains_join(visits, to, via, from, 1, links - 1)
    }
  }
}

// If one judge reaches all the working judges, they all reach each other.
pub proof fn connected_through(visits: [List<Bool>], hub: Int, chain: Chain) {
  require chain.links >= 0
  require every judge in 0..visits.size {
    if is_working(visits, judge) { reaches(visits, hub, judge, chain.links) }
  }

  claim is_connected(visits)

  spec both_ways = Chain { links: chain.links + chain.links }
  prove every from in 0..visits.size {
    every to in 0..visits.size {
      if is_working(visits, from) and is_working(visits, to) {
        reaches(visits, from, to, both_ways.links)
      }
    }
  } by {
    chain_reverses(visits, hub, from, chain.links)
    chains_join(visits, from, hub, to, chain.links, chain.links)
  }
}

spec fn panels_are_reached(visits: [List<Bool>], is_searched: [Bool], is_reached: [Bool]) -> Bool {
  every booth in 0..is_searched.size {
    every judge in 0..is_reached.size {
      if is_searched[booth] and goes(visits, judge, booth) { is_reached[judge] }
    }
  }
}

spec fn round_is_searched(visits: [List<Bool>], judge: Int, is_searched: [Bool]) -> Bool {
  every booth in 0..is_searched.size {
    if goes(visits, judge, booth) { is_searched[booth] }
  }
}

// Whether a search has nowhere left to go.
spec fn is_exhausted(visits: [List<Bool>], is_searched: [Bool], is_reached: [Bool]) -> Bool {
  is_reached.size == visits.size
    and (every row in visits { row.size == is_searched.size })
    and panels_are_reached(visits, is_searched, is_reached)
    and every judge in 0..visits.size {
      if is_reached[judge] { round_is_searched(visits, judge, is_searched) }
    }
}

proof fn chain_stays_reached(
  visits: [List<Bool>],
  is_searched: [Bool],
  is_reached: [Bool],
  from: Int,
  to: Int,
  links: Int,
) {
  require is_exhausted(visits, is_searched, is_reached), 0 <= from < visits.size, is_reached[from]
  require 0 <= to < visits.size, reaches(visits, from, to, links)
  decreases links
  claim is_reached[to]

  if from != to {
    prove every via in 0..visits.size {
      if reaches(visits, from, via, links - 1) { is_reached[via] }
    } by {
      chain_stays_reached(visits, is_searched, is_reached, from, via, links - 1)
    }
  }
}

// If the judges are connected, a search from one that works only ends when it has found them all.
proof fn connected_is_all_reached(
  visits: [List<Bool>],
  is_searched: [Bool],
  is_reached: [Bool],
  first: Int,
) {
  require is_exhausted(visits, is_searched, is_reached)
  require is_working(visits, first), is_reached[first]
  claim if is_connected(visits) {
    every judge in 0..visits.size {
      if is_working(visits, judge) { is_reached[judge] }
    }
  }

  prove every chain: Chain {
    every judge in 0..visits.size {
      if all_reach(visits, chain.links) and is_working(visits, judge) { is_reached[judge] }
    }
  } by {
    chain_stays_reached(visits, is_searched, is_reached, first, judge, chain.links)
  }
}
