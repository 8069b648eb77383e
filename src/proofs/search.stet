// The terms and lemmas in the proof that a search finds the nearest agreement.
part of search

spec fn is_varied_pair(first: [u8], second: [u8], size: Int, found: Point?) -> Bool {
  point = found else return true
  are_equal_runs(first, point.first, second, point.second, size)
    and not is_filler(second, point.second, size)
}

// These equal runs are in step, or else the second is varied and the earliest of its equals.
spec fn may_be_nearest(first: [u8], i: Int, second: [u8], j: Int, size: Int, lead: Int) -> Bool {
  are_equal_runs(first, i, second, j, size)
    and (lead + i == j or is_earliest_varied(second, j, size))
}

// No such pair is nearer than `best`, before `end` in the second window.
spec fn is_best_before(
  first: [u8],
  second: [u8],
  size: Int,
  lead: Int,
  end: Int,
  best: Point?,
) -> Bool {
  every i in 0..first.size {
    every j in 0..end {
      if may_be_nearest(first, i, second, j, size, lead) { is_as_near(best, i, j) }
    }
  }
}

// A varied run that repeats an earlier one is always further than that.
proof fn earliest_runs_suffice(first: [u8], second: [u8], size: Int, lead: Int, best: Point?) {
  require is_agreement(first, second, size, lead, best),
    is_best_before(first, second, size, lead, second.size, best)
  claim is_nearest(first, second, size, lead, best)

  prove every i in 0..first.size {
    every j in 0..second.size {
      if agree(first, i, second, j, size, lead) { is_as_near(best, i, j) }
    }
  }
}

// `best` is `rival`, or else a pair of equal, varied runs that's at least as near.
spec fn is_improvement(first: [u8], second: [u8], size: Int, best: Point?, rival: Point?) -> Bool {
  best == rival
    or (is_varied_pair(first, second, size, best)
      and if rival is some(point) { is_as_near(best, point.first, point.second) } else { true })
}

// The table has each candidate from `from` to `end` that's the earliest of its equals.
spec fn has_candidates(
  slots: [u32],
  filter: Filter,
  runs: Runs,
  candidates: Candidates,
  offset: Int,
  from: Int,
  end: Int,
) -> Bool {
  every start in from..end {
    if candidates.keeps(start - offset) and is_earliest_varied(runs.bytes, start, runs.size) {
      runs.has(slots, filter, start)
    }
  }
}

// No run in the table makes a nearer pair than `best` with the one at `i` in the first window.
spec fn is_looked_up(
  slots: [u32],
  filter: Filter,
  first: [u8],
  runs: Runs,
  from: Int,
  i: Int,
  best: Point?,
) -> Bool {
  every j in from..runs.bytes.size {
    if runs.has(slots, filter, j) and are_equal_runs(first, i, runs.bytes, j, runs.size) {
      is_as_near(best, i, j)
    }
  }
}

spec fn is_probed(slots: [u32], first: [u8], runs: Runs, i: Int, best: Point?) -> Bool {
  every j in 0..runs.bytes.size {
    if runs.is_in_a_slot(slots, j) and are_equal_runs(first, i, runs.bytes, j, runs.size) {
      is_as_near(best, i, j)
    }
  }
}
