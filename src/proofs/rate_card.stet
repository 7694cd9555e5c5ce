// Why the bands are right.
part of rate_card

// The first whole tonnage that the first `count` stretches don't have, if there is one.
spec fn reached(found: [Stretch], count: Int) -> u64? {
  next_whole_ton((try found.get(count)).span.start)
}

// Each whole tonnage of a band is in a stretch that has the same winner.
spec fn agree(card: [Band], found: [Stretch]) -> Bool {
  every band in card {
    every tons: Natural {
      not band.has(tons) or any stretch in found {
        stretch.span.has(at_whole(tons)) and stretch.winner == band.winner
      }
    }
  }
}

proof fn next_starts_at_the_end(found: [Stretch], k: Int) {
  require cover_all(found), 0 <= k < found.size
  claim match found[k].span.end {
    some(end) => {
      reached(found, k + 1) == next_whole_ton(end)
        and next_whole_ton(found[k].span.start) <= next_whole_ton(end)
    }
    none => k + 1 == found.size
  }
}
