// The proofs that a later birth, or a greater count, is never completed sooner.

part of units

pub proof fn units_rise(unit: Unit, birth: Int, count: Int, later: Int, more: Int) {
  claim if birth <= later and count <= more {
    unit.completion(birth, count) <= unit.completion(later, more)
  }

  claim if birth <= later and count < more {
    unit.completion(birth, count) < unit.completion(later, more)
  }

  if birth > later or count > more { return }
  month_counting.completion_rises(birth, count, later, more)
  month_counting.completion_rises(birth, 12 * count, later, 12 * more)
}

pub proof fn next_birth_keeps_up(unit: Unit, birth: Int, count: Int, more: Int) {
  require count < more
  claim unit.completion(birth + 1, count) <= unit.completion(birth, more)

  month_counting.next_birth_keeps_up(birth, count)
  month_counting.next_birth_keeps_up(birth, 12 * count)
  month_counting.completion_rises(birth, count + 1, birth, more)
  month_counting.completion_rises(birth, 12 * count + 1, birth, 12 * more)
}

pub proof fn shorter_lives_count_less(
  unit: Unit,
  count: Int,
  birth: Int,
  event: Int,
  more: Int,
  earlier: Int,
  later: Int,
) {
  require unit.counts(count, birth, event) and unit.counts(more, earlier, later)
  require birth == event or (earlier <= birth and event <= later)
  claim count <= more

  units_rise(unit, birth, 0, birth, count)
  units_rise(unit, earlier, more + 1, earlier, 0)
  units_rise(unit, earlier, more + 1, birth, count)
}
