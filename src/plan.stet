// Chooses the volumes that are worth compacting.

import ./catalog { Summary, VolumeNumber }
import ./layout { record_header_size, volume_header_size }

type Gain = Size where it >= 1

// Compacting the volume would copy `cost` bytes, and give back `gain`.
pub data Candidate { number: VolumeNumber, cost: Size, gain: Gain }

// Returns the volumes to compact, in the order to compact them.
pub fn choose(volumes: [Summary], budget: Size) -> List<Candidate> {
  claim result.sum(pick => pick.cost) <= budget

  // Each pick is one of the volumes, at its true cost and gain.
  claim every pick in result {
    any volume in volumes { describes(pick, volume) }
  }

  // None is taken twice, which would use up the budget of those that are left out.
  claim every pick in result {
    result.count_of(pick) <= volumes.count(one => describes(pick, one))
  }

  claim every i in 0..result.size {
    every j in 0..i { not beats(result[i], result[j]) }
  }

  // A volume with anything to give back is only left out if those that are at least as good left no
  // room for it.
  claim every volume in volumes {
    gain_of(volume) <= 0
      or (any pick in result { describes(pick, volume) })
      or cost_of(volume) + spent_ahead_of(cost_of(volume), gain_of(volume), result) > budget
  }

  // A volume with nothing alive always goes, whatever the budget.
  claim every volume in volumes {
    if adds_up(volume) and volume.usage.live_files == 0 and volume.usage.live_bytes == 0 {
      any pick in result { pick.number == volume.number }
    }
  }

  prove every pick: Candidate {
    volumes.filter_map(candidate_for).count_of(pick) <= volumes.count(one => describes(pick, one))
  } by {
    one_candidate_each(volumes, pick)
  }

  fill_budget(volumes.filter_map(candidate_for), budget)
}

// Returns every volume that has something to give back, best first, whatever it costs.
pub fn rank(volumes: [Summary]) -> List<Candidate> { best_first(volumes.filter_map(candidate_for)) }

proof fn one_candidate_each(volumes: [Summary], pick: Candidate) {
  claim volumes.filter_map(candidate_for).count_of(pick)
    <= volumes.count(one => describes(pick, one))

  if not volumes.is_empty() { one_candidate_each(volumes[..volumes.size - 1], pick) }
}

// Returns none for a volume that has nothing to give back.
fn candidate_for(volume: Summary) -> Candidate? {
  claim if result is some(candidate) { describes(candidate, volume) } else { gain_of(volume) <= 0 }
  claim if result is some(candidate) { candidate.cost + candidate.gain <= volume.size }

  // Any dead byte makes a volume worth considering.
  claim if volume.usage.dead_bytes > 0 and adds_up(volume) { result is not none }

  usage = volume.usage
  cost = usage.live_bytes + usage.live_files * record_header_size

  // The survivors may need a new volume, whose header would cancel out this one's.
  new_header = if usage.live_files > 0 { volume_header_size } else { 0 }
  Candidate { number: volume.number, cost, gain: try Gain.of(volume.size - cost - new_header) }
}

// Whether `a` recovers more per byte moved than `b`. It multiplies, so that nothing is rounded and
// a volume that costs nothing beats any that doesn't.
fn is_better(a: Candidate, b: Candidate) -> Bool {
  claim result == beats(a, b)

  i128(a.gain) * i128(b.cost) > i128(b.gain) * i128(a.cost)
}

fn best_first(candidates: [Candidate]) -> List<Candidate> {
  var ranked = copy candidates
  ranked.sort_with(is_better)
  ranked
}

// Takes the candidates from best to worst, and passes over those that no longer fit.
fn fill_budget(candidates: [Candidate], budget: Size) -> List<Candidate> {
  claim result.sum(pick => pick.cost) <= budget
  claim every pick in result { candidates.has(pick) }
  claim every pick: Candidate { result.count_of(pick) <= candidates.count_of(pick) }
  claim every i in 0..result.size {
    every j in 0..i { not beats(result[i], result[j]) }
  }

  // A volume is only left out if the picks that are at least as good left no room for it.
  claim every left in candidates {
    result.has(left) or left.cost + spent_ahead_of(left.cost, left.gain, result) > budget
  }

  // Space that can be had without copying is never left behind.
  claim every free in candidates {
    if free.cost == 0 { result.has(free) }
  }

  ranked = best_first(candidates)
  var picks = List<Candidate>(), spent = 0
  for at, candidate in ranked {
    invariant spent == picks.sum(pick => pick.cost) and spent <= budget
    invariant every pick: Candidate { picks.count_of(pick) <= ranked[..at].count_of(pick) }
    invariant every pick in picks {
      every i in at..ranked.size { not beats(ranked[i], pick) }
    }

    invariant every i in 0..at {
      picks.has(ranked[i])
        or ranked[i].cost + spent_ahead_of(ranked[i].cost, ranked[i].gain, picks) > budget
    }

    if candidate.cost <= budget - spent {
      picks.push(candidate)
      spent += candidate.cost
    }
  }

  picks
}

spec fn describes(candidate: Candidate, volume: Summary) -> Bool {
  candidate.number == volume.number
    and candidate.cost == cost_of(volume)
    and candidate.gain == gain_of(volume)
}

// Each live file is copied, with its 37 bytes of header.
spec fn cost_of(volume: Summary) -> Int { volume.usage.live_bytes + 37 * volume.usage.live_files }

// How much smaller a volume with only the live files would be. If there are none, it needs no
// volume.
spec fn gain_of(volume: Summary) -> Int {
  volume.size - if volume.usage.live_files == 0 { cost_of(volume) } else { 32 + cost_of(volume) }
}

spec fn adds_up(volume: Summary) -> Bool {
  usage = volume.usage
  usage.live_bytes + usage.dead_bytes + usage.bookkeeping_bytes == volume.size
    and usage.bookkeeping_bytes >= volume_header_size + usage.live_files * record_header_size
}

spec fn beats(a: Candidate, b: Candidate) -> Bool { a.gain * b.cost > b.gain * a.cost }

// What was spent on the picks whose ratio is at least as good as `gain` for `cost`.
spec fn spent_ahead_of(cost: Int, gain: Int, picks: [Candidate]) -> Int {
  picks.sum(pick => if gain * pick.cost > pick.gain * cost { 0 } else { pick.cost })
}
