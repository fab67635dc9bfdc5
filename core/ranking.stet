// Ready steps in order of rank, with a quick way to find the first that fits in some memory.
//
// It's a treap: a search tree by rank, and a heap by a hash of each step's position, which keeps it
// about log n deep. Each branch knows the least memory that a step in it takes, so a search passes
// over any number of steps that are too large without visiting them.

import splitmix
import ./step { Resources }

pub data Entry { position: Size, priority: Int, resources: Resources }

// The higher priority goes first, and in a tie, the step that was added first.
pub fn Entry.outranks(self, other: Entry) -> Bool {
  @priority > other.priority or (@priority == other.priority and @position < other.position)
}

pub spec fn is_no_worse(choice: Entry?, other: Entry) -> Bool {
  choice is some(chosen) and not other.outranks(chosen)
}

pub type Ranking { root: Tree = :empty }
  claim is_sound(@root)
  // Whatever the entries are, the recursions below stay short.
  claim is_shallow(@root)

type Tree = empty | branch(Branch)
type Branch { entry: Entry, least_memory: u64, ahead: Tree, behind: Tree }

pub spec fn Ranking.has(self, entry: Entry) -> Bool { holds(@root, entry) }

pub fn Ranking.new() -> Ranking {
  claim every e: Entry { not result.has(e) }

  Ranking {}
}

pub fn Ranking.is_empty(self) -> Bool {
  claim if result {
    every e: Entry { not @has(e) }
  }

  @root is :empty
}

pub fn Ranking.insert(edit self, entry: Entry) {
  proved require every e: Entry {
    if @has(e) { e.position != entry.position }
  }

  claim every e: Entry { @has(e) == (e == entry or (old self).has(e)) }

  insert(edit @root, entry)
}

pub fn Ranking.remove(edit self, entry: Entry) {
  claim every e: Entry { @has(e) == (e != entry and (old self).has(e)) }

  remove(edit @root, entry)
}

// Returns the entry of highest rank that takes no more than `memory`.
pub fn Ranking.first_within(self, memory: u64) -> Entry? {
  claim if result is some(first) { @has(first) and first.resources.memory <= memory }
  claim every e: Entry {
    if @has(e) and e.resources.memory <= memory { is_no_worse(result, e) }
  }

  first_within(@root, memory)
}

fn first_within(tree: Tree, memory: u64) -> Entry? {
  proved require is_sound(tree)
  claim if result is some(first) { holds(tree, first) and first.resources.memory <= memory }
  claim every e: Entry {
    if holds(tree, e) and e.resources.memory <= memory { is_no_worse(result, e) }
  }

  :branch(branch) = tree else return none
  if branch.least_memory > memory { return none }
  if first_within(branch.ahead, memory) is some(found) { return found }
  if branch.entry.resources.memory <= memory { return branch.entry }
  first_within(branch.behind, memory)
}

fn insert(edit tree: Tree, entry: Entry) {
  proved require is_sound(tree)
  proved require every e: Entry {
    if holds(tree, e) { e.position != entry.position }
  }

  claim is_sound(tree)
  claim every e: Entry { holds(tree, e) == (e == entry or holds(old tree, e)) }

  if edit tree is :branch(branch) and weight(branch.entry) > weight(entry) {
    if entry.outranks(branch.entry) {
      insert(edit branch.ahead, entry)
    } else {
      insert(edit branch.behind, entry)
    }

    branch.least_memory = min(branch.least_memory, entry.resources.memory)
    return
  }

  (ahead, behind) = split(replace(edit tree, :empty), entry)
  tree = join(ahead, entry, behind)
}

fn remove(edit tree: Tree, entry: Entry) {
  proved require is_sound(tree)
  claim is_sound(tree)
  claim every e: Entry { holds(tree, e) == (e != entry and holds(old tree, e)) }

  :branch(branch) = edit tree else return
  if branch.entry == entry {
    tree = merge(replace(edit branch.ahead, :empty), replace(edit branch.behind, :empty))
    return
  }

  if entry.outranks(branch.entry) {
    remove(edit branch.ahead, entry)
  } else {
    remove(edit branch.behind, entry)
  }

  branch.least_memory = least_memory(branch.ahead, branch.entry, branch.behind)
}

// Returns the entries that outrank `pivot`, and the rest.
fn split(take tree: Tree, pivot: Entry) -> (Tree, Tree) {
  proved require is_sound(tree)
  claim is_sound(result.0) and is_sound(result.1)
  claim every e: Entry {
    holds(result.0, e) == (holds(old tree, e) and e.outranks(pivot))
  }

  claim every e: Entry {
    holds(result.1, e) == (holds(old tree, e) and not e.outranks(pivot))
  }

  :branch(branch) = take tree else return (:empty, :empty)
  Branch { entry, ahead, behind, .. } = take branch
  if entry.outranks(pivot) {
    (middle, last) = split(behind, pivot)
    (join(ahead, entry, middle), last)
  } else {
    (first, middle) = split(ahead, pivot)
    (first, join(middle, entry, behind))
  }
}

fn merge(take first: Tree, take second: Tree) -> Tree {
  proved require is_sound(first) and is_sound(second)
  proved require every a: Entry {
    every b: Entry {
      if holds(first, a) and holds(second, b) { a.outranks(b) }
    }
  }

  claim is_sound(result)
  claim every e: Entry {
    holds(result, e) == (holds(old first, e) or holds(old second, e))
  }

  decreases size_of(first) + size_of(second)

  match take (first, second) {
    (:empty, other) | (other, :empty) => other
    (:branch(a), :branch(b)) => if weight(a.entry) > weight(b.entry) {
      join(take a.ahead, a.entry, merge(take a.behind, :branch(b)))
    } else {
      join(merge(:branch(a), take b.ahead), b.entry, take b.behind)
    }
  }
}

fn join(take ahead: Tree, entry: Entry, take behind: Tree) -> Tree {
  proved require is_sound(ahead) and is_sound(behind) and is_between(ahead, entry, behind)
  claim is_sound(result)
  claim every e: Entry {
    holds(result, e) == (e == entry or holds(old ahead, e) or holds(old behind, e))
  }

  :branch(Branch { entry, least_memory: least_memory(ahead, entry, behind), ahead, behind })
}

fn least_memory(ahead: Tree, entry: Entry, behind: Tree) -> u64 {
  var least = entry.resources.memory
  if ahead is :branch(branch) { least = min(least, branch.least_memory) }
  if behind is :branch(branch) { least = min(least, branch.least_memory) }
  least
}

fn weight(entry: Entry) -> u64 { splitmix.mix(u64(entry.position)) }

spec fn holds(tree: Tree, entry: Entry) -> Bool {
  :branch(branch) = tree else return false
  entry == branch.entry or holds(branch.ahead, entry) or holds(branch.behind, entry)
}

spec fn size_of(tree: Tree) -> Int {
  claim result >= 0

  :branch(branch) = tree else return 0
  1 + size_of(branch.ahead) + size_of(branch.behind)
}

spec fn depth_of(tree: Tree) -> Int {
  claim result >= 0

  :branch(branch) = tree else return 0
  1 + max(depth_of(branch.ahead), depth_of(branch.behind))
}

// It takes twice the entries to make the tree two levels deeper.
spec fn is_shallow(tree: Tree) -> Bool { size_of(tree) >= fewest_entries(depth_of(tree)) }

spec fn fewest_entries(depth: Int) -> Int {
  if depth < 2 { 0 } else { 1 + 2 * fewest_entries(depth - 2) }
}

// The entries are in order, and no `least_memory` is too high.
spec fn is_sound(tree: Tree) -> Bool {
  :branch(branch) = tree else return true
  is_sound(branch.ahead)
    and is_sound(branch.behind)
    and is_between(branch.ahead, branch.entry, branch.behind)
    and every e: Entry {
      if holds(tree, e) { branch.least_memory <= e.resources.memory }
    }
}

spec fn is_between(ahead: Tree, entry: Entry, behind: Tree) -> Bool {
  every e: Entry {
    if holds(ahead, e) { e.outranks(entry) }
  }
    and every e: Entry {
      if holds(behind, e) { entry.outranks(e) }
    }
}
