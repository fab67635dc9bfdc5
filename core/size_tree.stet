// Ready steps grouped by size, with a quick way to find the best that is small and short enough.
//
// A Ranking can't do that, even if its branches knew their least durations. Where steps that are
// short but large are mixed with ones that are small but long, it would visit them all. Here each
// branch holds the best step in a range of keys, and splits the others at the middle of that range.
// Steps of like sizes have like keys, so most branches fit either whole or not at all.

part size_tree_proof

import ./ranking { Entry, is_no_worse }
import ./step { Resources }

pub type SizeTree { root: Tree = :empty }
  claim is_heap(@root) and is_split(@root, all_keys) and has_no_step_twice(@root)
  claim every item: Item {
    if holds(@root, item) { item.cell == cell_of(item.entry) }
  }
  // Whatever the entries are, the recursions below stay short.
  claim depth_of(@root) <= 122

type Tree = empty | branch(Branch)
type Branch { best: Item, least: Extent, low: Tree, high: Tree }
data Item { entry: Entry, cell: u64 }
data Extent { resources: Resources, duration_ms: u32 }

// The keys from `start` up to `end`, which isn't one of them.
data Span { start: Key, end: Key }
type Key = i128 where 0 <= it <= 1 << 121

const keys_per_cell: i128 = 1 << 57
const all_keys = Span { start: 0, end: keys_per_cell << 64 }

pub spec fn SizeTree.has(self, entry: Entry) -> Bool {
  holds(@root, Item { entry, cell: cell_of(entry) })
}

pub fn SizeTree.new() -> SizeTree {
  claim every e: Entry { not result.has(e) }

  SizeTree {}
}

pub fn SizeTree.insert(edit self, entry: Entry) {
  proved require every e: Entry {
    if @has(e) { e.position != entry.position }
  }

  claim every e: Entry { @has(e) == (e == entry or (old self).has(e)) }

  insert(edit @root, all_keys, Item { entry, cell: cell_of(entry) })
  proof sound_is_shallow(@root, all_keys, 121)
}

pub fn SizeTree.remove(edit self, entry: Entry) {
  claim every e: Entry { @has(e) == (e != entry and (old self).has(e)) }

  remove(edit @root, all_keys, Item { entry, cell: cell_of(entry) })
  proof sound_is_shallow(@root, all_keys, 121)
}

// Returns the entry of highest rank among those that fit in `room` and take less than `time_ms`.
pub fn SizeTree.best_within(self, room: Resources, time_ms: Int) -> Entry? {
  claim if result is some(best) { @has(best) and is_wanted(best, room, time_ms) }
  claim every e: Entry {
    if @has(e) and is_wanted(e, room, time_ms) { is_no_worse(result, e) }
  }

  search(@root, room, time_ms, none)
}

pub spec fn is_wanted(entry: Entry, room: Resources, time_ms: Int) -> Bool {
  entry.resources.fits_in(room) and entry.duration_ms < time_ms
}

// The same, but that it returns `rival` if that's better.
fn search(tree: Tree, room: Resources, time_ms: Int, rival: Entry?) -> Entry? {
  proved require is_heap(tree)
  claim result == rival or any i: Item {
    holds(tree, i) and result == i.entry and is_wanted(i.entry, room, time_ms)
  }

  claim if rival is some(found) { is_no_worse(result, found) }
  claim every i: Item {
    if holds(tree, i) and is_wanted(i.entry, room, time_ms) { is_no_worse(result, i.entry) }
  }

  :branch(branch) = tree else return rival
  best = branch.best.entry
  if rival is some(found) and found.outranks(best) { return rival }
  if not branch.least.is_within(room, time_ms) { return rival }
  if extent_of(best).is_within(room, time_ms) { return best }
  search(branch.high, room, time_ms, search(branch.low, room, time_ms, rival))
}

fn insert(edit tree: Tree, span: Span, item: Item) {
  proved require is_heap(tree) and is_split(tree, span) and is_inside(item, span)
  proved require not holds(tree, item)
  claim is_heap(tree) and is_split(tree, span)
  claim every i: Item { holds(tree, i) == (i == item or holds(old tree, i)) }

  :branch(branch) = edit tree else {
    tree = :branch(Branch { best: item, least: extent_of(item.entry), low: :empty, high: :empty })
    return
  }

  branch.least = branch.least.capped_by(extent_of(item.entry))
  loser = if item.entry.outranks(branch.best.entry) {
    replace(edit branch.best, item)
  } else {
    item
  }

  if loser.key() < span.middle() {
    insert(edit branch.low, span.low(), loser)
  } else {
    insert(edit branch.high, span.high(), loser)
  }
}

fn remove(edit tree: Tree, span: Span, item: Item) {
  proved require is_heap(tree) and is_split(tree, span)
  claim is_heap(tree) and is_split(tree, span)
  claim every i: Item { holds(tree, i) == (i != item and holds(old tree, i)) }

  :branch(branch) = edit tree else return
  var unwanted = item
  if branch.best == item {
    // The item that's next in rank moves up to take its place.
    unwanted = better_top(branch.low, branch.high) else {
      tree = :empty
      return
    }

    branch.best = unwanted
  }

  if unwanted.key() < span.middle() {
    remove(edit branch.low, span.low(), unwanted)
  } else {
    remove(edit branch.high, span.high(), unwanted)
  }

  branch.least = least_of(branch.best, branch.low, branch.high)
}

fn least_of(best: Item, low: Tree, high: Tree) -> Extent {
  proved require is_heap(low) and is_heap(high)
  claim every i: Item {
    if i == best or holds(low, i) or holds(high, i) { is_no_larger(result, i) }
  }

  var least = extent_of(best.entry)
  if low is :branch(branch) { least = least.capped_by(branch.least) }
  if high is :branch(branch) { least = least.capped_by(branch.least) }
  least
}

fn better_top(low: Tree, high: Tree) -> Item? {
  proved require is_heap(low) and is_heap(high)
  claim if result is some(top) { holds(low, top) or holds(high, top) }
  claim every i: Item {
    if holds(low, i) or holds(high, i) { result is some(top) and not i.entry.outranks(top.entry) }
  }

  match (low, high) {
    (:branch(a), :branch(b)) => if a.best.entry.outranks(b.best.entry) { a.best } else { b.best }
    (:branch(only), :empty) | (:empty, :branch(only)) => only.best
    (:empty, :empty) => none
  }
}

// A cell takes its bits from the step's processors, memory and duration by turns, so the levels of
// the tree split each of those by turns. Only the speed depends on how well it does that.
fn cell_of(entry: Entry) -> u64 {
  claim terminates
  claim never panics

  sizes = [u64(entry.resources.processors), entry.resources.memory, u64(entry.duration_ms)]
  var cell: u64 = 0
  for axis, size in sizes {
    scaled = on_log_scale(size)
    for bit in 0..21 { cell |= ((scaled >> bit) & 1) << (3 * bit + axis) }
  }

  cell
}

// Seven bits for the number's length, and then the fourteen that follow its first. So memory is
// split as often as the others are, whatever its unit.
fn on_log_scale(size: u64) -> u64 {
  if size == 0 { return 0 }
  zeros = size.leading_zeros()
  (u64(64 - zeros) << 14) | (((size <<% zeros) >> 49) & 0x3fff)
}

// No two steps have the same key.
fn Item.key(self) -> i128 { i128(@cell) * keys_per_cell + @entry.position }

fn Span.middle(self) -> Key { (@start + @end) / 2 }

fn Span.low(self) -> Span { Span { start: @start, end: @middle() } }

fn Span.high(self) -> Span { Span { start: @middle(), end: @end } }

fn extent_of(entry: Entry) -> Extent {
  Extent { resources: entry.resources, duration_ms: entry.duration_ms }
}

fn Extent.capped_by(self, other: Extent) -> Extent {
  Extent {
    resources: @resources.capped_by(other.resources),
    duration_ms: min(@duration_ms, other.duration_ms),
  }
}

fn Extent.is_within(self, room: Resources, time_ms: Int) -> Bool {
  @resources.fits_in(room) and @duration_ms < time_ms
}
