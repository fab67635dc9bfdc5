// Ready steps in order of rank, with a quick way to find the first that fits in some memory.
//
// It's an AVL tree: a search tree by rank, in which the two sides of a branch differ in height by
// at most one. Each branch knows the least memory that a step in it takes, so a search passes over
// any number of steps that are too large without visiting them.

import ./step { Resources, count_overflowed }

pub data Entry {
  position: Size,
  priority: Int,
  resources: Resources,
  duration_ms: u32 = 0,
  is_marked: Bool = false,
}

// The higher priority goes first, and in a tie, the step that was added first.
pub fn Entry.outranks(self, other: Entry) -> Bool {
  @priority > other.priority or (@priority == other.priority and @position < other.position)
}

pub spec fn is_no_worse(choice: Entry?, other: Entry) -> Bool {
  choice is some(chosen) and not other.outranks(chosen)
}

pub type Ranking { root: Tree = :empty }
  claim is_sound(@root)
  // Whatever the entries are, the recursions below stay short.
  claim is_shallow(@root)

type Tree = empty | branch(Branch)
type Branch { entry: Entry, least_memory: u64, height: Size, ahead: Tree, behind: Tree }

pub spec fn Ranking.has(self, entry: Entry) -> Bool { holds(@root, entry) }

pub fn Ranking.new() -> Ranking {
  claim every e: Entry { not result.has(e) }

  Ranking {}
}

pub fn Ranking.is_empty(self) -> Bool {
  claim if result {
    every e: Entry { not @has(e) }
  }

  @root is :empty
}

pub fn Ranking.insert(edit self, entry: Entry) {
  proved require every e: Entry {
    if @has(e) { e.position != entry.position }
  }

  claim every e: Entry { @has(e) == (e == entry or (old self).has(e)) }

  insert(edit @root, entry)
  proof sound_is_shallow(@root)
}

pub fn Ranking.remove(edit self, entry: Entry) {
  claim every e: Entry { @has(e) == (e != entry and (old self).has(e)) }

  remove(edit @root, entry)
  proof sound_is_shallow(@root)
}

pub fn Ranking.first(self) -> Entry? {
  claim if result is some(first) { @has(first) }
  claim every e: Entry {
    if @has(e) { is_no_worse(result, e) }
  }

  best_of(@root)
}

// Returns the entry of highest rank that takes no more than `memory`.
pub fn Ranking.first_within(self, memory: u64) -> Entry? {
  claim if result is some(first) { @has(first) and first.resources.memory <= memory }
  claim every e: Entry {
    if @has(e) and e.resources.memory <= memory { is_no_worse(result, e) }
  }

  first_within(@root, memory)
}

fn first_within(tree: Tree, memory: u64) -> Entry? {
  proved require is_sound(tree)
  claim if result is some(first) { holds(tree, first) and first.resources.memory <= memory }
  claim every e: Entry {
    if holds(tree, e) and e.resources.memory <= memory { is_no_worse(result, e) }
  }

  :branch(branch) = tree else return none
  if branch.least_memory > memory { return none }
  if first_within(branch.ahead, memory) is some(found) { return found }
  if branch.entry.resources.memory <= memory { return branch.entry }
  first_within(branch.behind, memory)
}

fn best_of(tree: Tree) -> Entry? {
  proved require is_sound(tree)
  claim (result is none) == (tree is :empty)
  claim if result is some(best) {
    holds(tree, best) and every e: Entry {
      if holds(tree, e) and e != best { best.outranks(e) }
    }
  }

  :branch(branch) = tree else return none
  best_of(branch.ahead) else branch.entry
}

fn insert(edit tree: Tree, entry: Entry) {
  proved require is_sound(tree)
  proved require every e: Entry {
    if holds(tree, e) { e.position != entry.position }
  }

  claim is_sound(tree) and 0 <= height(tree) - height(old tree) <= 1
  claim every e: Entry { holds(tree, e) == (e == entry or holds(old tree, e)) }

  :branch(branch) = edit tree else {
    tree = join(:empty, entry, :empty)
    return
  }

  if entry.outranks(branch.entry) {
    insert(edit branch.ahead, entry)
  } else {
    insert(edit branch.behind, entry)
  }

  rebalance(edit branch)
}

fn remove(edit tree: Tree, entry: Entry) {
  proved require is_sound(tree)
  claim is_sound(tree) and 0 <= height(old tree) - height(tree) <= 1
  claim every e: Entry { holds(tree, e) == (e != entry and holds(old tree, e)) }

  :branch(branch) = edit tree else return
  if branch.entry == entry {
    // The entry that's next in rank takes its place.
    next = best_of(branch.behind) else {
      tree = replace(edit branch.ahead, :empty)
      return
    }

    branch.entry = next
    remove(edit branch.behind, next)
  } else if entry.outranks(branch.entry) {
    remove(edit branch.ahead, entry)
  } else {
    remove(edit branch.behind, entry)
  }

  rebalance(edit branch)
}

// Mends a branch after a change to one of its sides, which may now be a level too tall or short.
fn rebalance(edit branch: Branch) {
  spec was = old branch
  spec taller = max(height(was.ahead), height(was.behind))

  proved require is_sound(branch.ahead) and is_sound(branch.behind)
  proved require is_between(branch.ahead, branch.entry, branch.behind)
  proved require -2 <= height(branch.ahead) - height(branch.behind) <= 2
  claim is_sound(:branch(branch)) and taller <= branch.height <= taller + 1
  claim if are_level(was.ahead, was.behind) { branch.height == taller + 1 }
  claim every e: Entry { holds(:branch(branch), e) == holds(:branch(was), e) }

  lean = height(branch.ahead) - height(branch.behind)
  if -1 <= lean <= 1 {
    branch.least_memory = least_memory(branch.ahead, branch.entry, branch.behind)
    branch.height = height_above(branch.ahead, branch.behind)
    return
  }

  ahead = replace(edit branch.ahead, :empty)
  behind = replace(edit branch.behind, :empty)
  branch = open(
    if lean > 0 {
      lift_ahead(ahead, branch.entry, behind)
    } else {
      lift_behind(ahead, branch.entry, behind)
    }
  )
}

// Joins two trees, the first of which is two levels taller, by lifting one of its entries to the
// top.
fn lift_ahead(take ahead: Tree, entry: Entry, take behind: Tree) -> Tree {
  proved require is_sound(ahead) and is_sound(behind) and is_between(ahead, entry, behind)
  proved require height(ahead) == height(behind) + 2
  claim is_sound(result) and 0 <= height(result) - height(old ahead) <= 1
  claim every e: Entry {
    holds(result, e) == (e == entry or holds(old ahead, e) or holds(old behind, e))
  }

  top = open(ahead)
  if height(top.ahead) >= height(top.behind) {
    return join(take top.ahead, top.entry, join(take top.behind, entry, behind))
  }

  middle = open(take top.behind)
  join(
    join(take top.ahead, top.entry, take middle.ahead),
    middle.entry,
    join(take middle.behind, entry, behind),
  )
}

// The same, where the second is taller.
fn lift_behind(take ahead: Tree, entry: Entry, take behind: Tree) -> Tree {
  proved require is_sound(ahead) and is_sound(behind) and is_between(ahead, entry, behind)
  proved require height(behind) == height(ahead) + 2
  claim is_sound(result) and 0 <= height(result) - height(old behind) <= 1
  claim every e: Entry {
    holds(result, e) == (e == entry or holds(old ahead, e) or holds(old behind, e))
  }

  top = open(behind)
  if height(top.behind) >= height(top.ahead) {
    return join(join(ahead, entry, take top.ahead), top.entry, take top.behind)
  }

  middle = open(take top.ahead)
  join(
    join(ahead, entry, take middle.ahead),
    middle.entry,
    join(take middle.behind, top.entry, take top.behind),
  )
}

fn open(take tree: Tree) -> Branch {
  proved require height(tree) > 0

  :branch(top) = take tree else panic("an empty tree has no height")
  top
}

fn join(take ahead: Tree, entry: Entry, take behind: Tree) -> Tree {
  proved require is_sound(ahead) and is_sound(behind) and is_between(ahead, entry, behind)
  proved require are_level(ahead, behind)
  claim is_sound(result) and height(result) == 1 + max(height(old ahead), height(old behind))
  claim every e: Entry {
    holds(result, e) == (e == entry or holds(old ahead, e) or holds(old behind, e))
  }

  :branch(Branch {
    entry,
    least_memory: least_memory(ahead, entry, behind),
    height: height_above(ahead, behind),
    ahead,
    behind,
  })
}

fn least_memory(ahead: Tree, entry: Entry, behind: Tree) -> u64 {
  var least = entry.resources.memory
  if ahead is :branch(branch) { least = min(least, branch.least_memory) }
  if behind is :branch(branch) { least = min(least, branch.least_memory) }
  least
}

fn height(tree: Tree) -> Size {
  if tree is :branch(branch) { branch.height } else { 0 }
}

fn height_above(ahead: Tree, behind: Tree) -> Size {
  Size.of(max(height(ahead), height(behind)) + 1) else count_overflowed()
}

spec fn are_level(a: Tree, b: Tree) -> Bool { -1 <= height(a) - height(b) <= 1 }

spec fn holds(tree: Tree, entry: Entry) -> Bool {
  :branch(branch) = tree else return false
  entry == branch.entry or holds(branch.ahead, entry) or holds(branch.behind, entry)
}

spec fn size_of(tree: Tree) -> Int {
  claim result >= 0

  :branch(branch) = tree else return 0
  1 + size_of(branch.ahead) + size_of(branch.behind)
}

spec fn depth_of(tree: Tree) -> Int {
  claim result >= 0

  :branch(branch) = tree else return 0
  1 + max(depth_of(branch.ahead), depth_of(branch.behind))
}

// It takes twice the entries to make the tree two levels deeper.
spec fn is_shallow(tree: Tree) -> Bool { size_of(tree) >= fewest_entries(depth_of(tree)) }

spec fn fewest_entries(depth: Int) -> Int {
  if depth < 2 { 0 } else { 1 + 2 * fewest_entries(depth - 2) }
}

// The entries are in order, the tree is balanced, and no `least_memory` is too high.
spec fn is_sound(tree: Tree) -> Bool {
  :branch(branch) = tree else return true
  is_sound(branch.ahead)
    and is_sound(branch.behind)
    and is_between(branch.ahead, branch.entry, branch.behind)
    and are_level(branch.ahead, branch.behind)
    and branch.height == 1 + max(height(branch.ahead), height(branch.behind))
    and every e: Entry {
      if holds(tree, e) { branch.least_memory <= e.resources.memory }
    }
}

spec fn is_between(ahead: Tree, entry: Entry, behind: Tree) -> Bool {
  every e: Entry {
    if holds(ahead, e) { e.outranks(entry) }
  }
    and every e: Entry {
      if holds(behind, e) { entry.outranks(e) }
    }
}

proof fn sound_is_shallow(tree: Tree) {
  require is_sound(tree)
  claim depth_of(tree) == height(tree) and is_shallow(tree)

  if tree is :branch(branch) {
    sound_is_shallow(branch.ahead)
    sound_is_shallow(branch.behind)
    deeper_takes_more(branch.height - 2, height(branch.ahead))
    deeper_takes_more(branch.height - 2, height(branch.behind))
  }
}

proof fn deeper_takes_more(less: Int, more: Int) {
  require less <= more
  claim 0 <= fewest_entries(less) <= fewest_entries(more)

  if more >= 2 { deeper_takes_more(less - 2, more - 2) }
}
