// Compares a step's inputs with those in its receipt, ignoring order and repeats.
//
// It takes them one at a time, since a step may wait through any number of decisions and gain needs
// all the while. Reading every input again for each of those would take quadratic time.

import ./step { Input }

pub type Comparison {
  is_seen: Map<Input, Bool>,  // For each input in the receipt.
  unseen_count: Size,
  has_extra: Bool = false,  // An input has been seen that isn't in the receipt.
  pub readonly expected: ProofOnly<List<Input>>,
  pub readonly seen: ProofOnly<List<Input>> = proof_only([]),
}
  claim every input: Input {
    @is_seen.get(input) == if @expected.has(input) { some(@seen.has(input)) } else { none }
  }
  claim @unseen_count == @is_seen.values().count(is_seen => not is_seen)
  claim @has_extra == any input in @seen { not @expected.has(input) }

pub fn Comparison.new(expected: [Input]) -> Comparison {
  claim result.expected == expected and result.seen.size == 0

  is_seen = Map.of(expected, input => (input, false))
  Comparison { unseen_count: is_seen.size, is_seen, expected: proof_only(expected) }
}

pub fn Comparison.see(edit self, input: Input) {
  claim @expected == old @expected and @seen == old @seen + [input]

  @seen = proof_only(@seen + [input])
  if edit @is_seen.get(input) is some(is_seen) {
    if not is_seen { @unseen_count -= 1 }
    is_seen = true
  } else {
    @has_extra = true
  }
}

pub fn Comparison.is_match(self) -> Bool {
  claim result
    == (every input in @seen { @expected.has(input) }
      and every input in @expected { @seen.has(input) })

  @unseen_count == 0 and not @has_extra
}
