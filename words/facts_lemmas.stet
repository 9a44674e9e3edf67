// The proof of what remains when one fact of a list is left out.

part of facts

// The other facts keep their order, and say as much if this one came after another of its kind.
pub proof fn leave_one_out(said: [Fact], at: Int) {
  require are_narrowest_first(said) and 0 <= at < said.size

  spec others = said[..at] + said[at + 1..]
  claim are_narrowest_first(others)
  claim if any i in 0..at { said[i].kind() == said[at].kind() } {
    every date: Date {
      (every fact in others { fact.holds(date) }) == every fact in said { fact.holds(date) }
    }
  }
}
