// Ready steps in order of rank, with a quick way to find the first that fits in some memory.
//
// It's a treap: a search tree by rank, and a heap by a hash of each step's position, which keeps it
// about log n deep. Each branch knows the least memory that a step in it takes, so a search passes
// over any number of steps that are too large without visiting them.

import splitmix
import ./step { Resources }

pub data Entry { position: Size, priority: Int, resources: Resources }

// The higher priority goes first, and in a tie, the step that was added first.
pub fn Entry.outranks(self, other: Entry) -> Bool {
  @priority > other.priority or (@priority == other.priority and @position < other.position)
}

pub type Ranking { root: Tree = :empty }

type Tree = empty | branch(Branch)
type Branch { entry: Entry, least_memory: u64, ahead: Tree, behind: Tree }

pub fn Ranking.new() -> Ranking { Ranking {} }

pub fn Ranking.is_empty(self) -> Bool { @root is :empty }

// No entry that's here already may have the same position.
pub fn Ranking.insert(edit self, entry: Entry) { insert(edit @root, entry) }

pub fn Ranking.remove(edit self, entry: Entry) { remove(edit @root, entry) }

// Returns the entry of highest rank that takes no more than `memory`.
pub fn Ranking.first_within(self, memory: u64) -> Entry? { first_within(@root, memory) }

fn first_within(tree: Tree, memory: u64) -> Entry? {
  :branch(branch) = tree else return none
  if branch.least_memory > memory { return none }
  if first_within(branch.ahead, memory) is some(found) { return found }
  if branch.entry.resources.memory <= memory { return branch.entry }
  first_within(branch.behind, memory)
}

fn insert(edit tree: Tree, entry: Entry) {
  if edit tree is :branch(branch) and weight(branch.entry) > weight(entry) {
    if entry.outranks(branch.entry) {
      insert(edit branch.ahead, entry)
    } else {
      insert(edit branch.behind, entry)
    }

    branch.least_memory = min(branch.least_memory, entry.resources.memory)
    return
  }

  (ahead, behind) = split(replace(edit tree, :empty), entry)
  tree = join(ahead, entry, behind)
}

fn remove(edit tree: Tree, entry: Entry) {
  :branch(branch) = edit tree else return
  if branch.entry == entry {
    tree = merge(replace(edit branch.ahead, :empty), replace(edit branch.behind, :empty))
    return
  }

  if entry.outranks(branch.entry) {
    remove(edit branch.ahead, entry)
  } else {
    remove(edit branch.behind, entry)
  }

  branch.least_memory = least_memory(branch.ahead, branch.entry, branch.behind)
}

// Returns the entries that outrank `pivot`, and the rest.
fn split(take tree: Tree, pivot: Entry) -> (Tree, Tree) {
  :branch(branch) = take tree else return (:empty, :empty)
  Branch { entry, ahead, behind, .. } = take branch
  if entry.outranks(pivot) {
    (middle, last) = split(behind, pivot)
    (join(ahead, entry, middle), last)
  } else {
    (first, middle) = split(ahead, pivot)
    (first, join(middle, entry, behind))
  }
}

// Every entry of `first` has to outrank every entry of `second`.
fn merge(take first: Tree, take second: Tree) -> Tree {
  match take (first, second) {
    (:empty, other) | (other, :empty) => other
    (:branch(a), :branch(b)) => if weight(a.entry) > weight(b.entry) {
      join(take a.ahead, a.entry, merge(take a.behind, :branch(b)))
    } else {
      join(merge(:branch(a), take b.ahead), b.entry, take b.behind)
    }
  }
}

fn join(take ahead: Tree, entry: Entry, take behind: Tree) -> Tree {
  :branch(Branch { entry, least_memory: least_memory(ahead, entry, behind), ahead, behind })
}

fn least_memory(ahead: Tree, entry: Entry, behind: Tree) -> u64 {
  var least = entry.resources.memory
  if ahead is :branch(branch) { least = min(least, branch.least_memory) }
  if behind is :branch(branch) { least = min(least, branch.least_memory) }
  least
}

fn weight(entry: Entry) -> u64 { splitmix.mix(u64(entry.position)) }
