// Compares a step's inputs with those in its receipt, ignoring order and repeats.
//
// It takes them one at a time, since a step may wait through any number of decisions and gain needs
// all the while. Reading every input again for each of those would take quadratic time.

import ./step { Input, Step }

// The receipt stays with its step, so that it's never copied, and each method is lent its inputs as
// `listed`.
pub type Comparison {
  progress: Progress = :in_order(0),
  pub readonly expected: ProofOnly<List<Input>>,
  pub readonly seen: ProofOnly<List<Input>> = proof_only([]),
}
  claim match @progress {
    :in_order(count) => count <= @expected.size and @seen == @expected[..count]
    :any_order(checklist) => checklist.expected == @expected and checklist.seen == @seen
  }

// Most steps get their inputs just as their receipts list them, which is much cheaper to follow.
type Progress =
  | in_order(Size)  // The inputs so far are this many from the front of the receipt.
  | any_order(Box<Checklist>)

// Returns none if the step has to run, whatever its inputs turn out to be.
pub fn Comparison.of(step: Step) -> Comparison? {
  claim (result is not none) == step.may_be_current()
  claim if result is some(new) and step.last_run is some(last) {
    new.expected == last.inputs and new.seen.size == 0 and new.has_answer()
  }

  last = try step.last_run
  if step.may_be_current() { Comparison { expected: proof_only(last.inputs) } } else { none }
}

pub fn Comparison.see(edit self, input: Input, listed: [Input]) {
  proved require listed == @expected
  claim @expected == old @expected and @seen == old @seen + [input]

  if @progress is :in_order(count) and listed.get(count) != input { @use_checklist(listed) }
  @seen = proof_only(@seen + [input])
  match edit @progress {
    :in_order(count) => count += 1
    :any_order(checklist) => checklist.see(input)
  }
}

// Prepares for `is_match`, once the step has all its inputs. It may still gain more.
pub fn Comparison.conclude(edit self, listed: [Input]) {
  proved require listed == @expected
  claim @expected == old @expected and @seen == old @seen and @has_answer()

  if @progress is :in_order(count) and 0 < count < listed.size { @use_checklist(listed) }
}

// A count can't answer from partway through the receipt, since the rest of that may be repeats.
pub spec fn Comparison.has_answer(self) -> Bool {
  @progress is :any_order(_) or @seen.size == 0 or @seen.size == @expected.size
}

pub fn Comparison.is_match(self, listed: [Input]) -> Bool {
  proved require listed == @expected and @has_answer()
  claim result == are_the_same(@seen, @expected)

  match @progress {
    :in_order(count) => count == listed.size
    :any_order(checklist) => checklist.is_match()
  }
}

spec fn are_the_same(seen: [Input], expected: [Input]) -> Bool {
  every input in seen { expected.has(input) } and every input in expected { seen.has(input) }
}

fn Comparison.use_checklist(edit self, listed: [Input]) {
  proved require listed == @expected
  claim @expected == old @expected and @seen == old @seen and @progress is :any_order(_)

  :in_order(count) = @progress else return
  var checklist = Checklist.new(listed)
  for i in 0..count {
    invariant checklist.expected == listed and checklist.seen == listed[..i]

    checklist.see(listed[i])
  }

  @progress = :any_order(Box.of(checklist))
}

// Which of the receipt's inputs have been seen.
type Checklist {
  is_seen: Map<Input, Bool>,  // For each input in the receipt.
  unseen_count: Size,
  has_extra: Bool = false,  // An input has been seen that isn't in the receipt.
  expected: ProofOnly<List<Input>>,
  seen: ProofOnly<List<Input>> = proof_only([]),
}
  claim every input: Input {
    @is_seen.get(input) == if @expected.has(input) { some(@seen.has(input)) } else { none }
  }
  claim @unseen_count == @is_seen.values().count(is_seen => not is_seen)
  claim @has_extra == any input in @seen { not @expected.has(input) }

fn Checklist.new(expected: [Input]) -> Checklist {
  claim result.expected == expected and result.seen.size == 0

  is_seen = Map.of(expected, input => (input, false))
  Checklist { unseen_count: is_seen.size, is_seen, expected: proof_only(expected) }
}

fn Checklist.see(edit self, input: Input) {
  claim @expected == old @expected and @seen == old @seen + [input]

  @seen = proof_only(@seen + [input])
  if edit @is_seen.get(input) is some(is_seen) {
    if not is_seen { @unseen_count -= 1 }
    is_seen = true
  } else {
    @has_extra = true
  }
}

fn Checklist.is_match(self) -> Bool {
  claim result == are_the_same(@seen, @expected)

  @unseen_count == 0 and not @has_extra
}
