// The proof of what remains when one fact of a list is left out.

part of facts

// The other facts keep their order, and say as much if this one came after another of its kind.
pub proof fn leave_one_out(facts: [Fact], at: Int) {
  require are_narrowest_first(facts) and 0 <= at < facts.size

  spec others = facts[..at] + facts[at + 1..]
  claim are_narrowest_first(others)
  claim if any i in 0..at { facts[i].kind() == facts[at].kind() } {
    every date: Date {
      (every fact in others { fact.holds(date) }) == every fact in facts { fact.holds(date) }
    }
  }
}
