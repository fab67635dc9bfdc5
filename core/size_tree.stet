// Ready steps grouped by size, with a quick way to find the best that is small and short enough.
//
// A Ranking can't do that, even if its branches knew their least durations. Where steps that are
// short but large are mixed with ones that are small but long, it would visit them all. Here each
// branch holds the best step in a range of keys, and splits the others at the middle of that range.
// Steps of like sizes have like keys, so most branches fit either whole or not at all.

import ./ranking { Entry }
import ./step { Resources }

pub type SizeTree { root: Tree = :empty }

type Tree = empty | branch(Branch)
type Branch { best: Item, least: Extent, low: Tree, high: Tree }
data Item { entry: Entry, cell: u64 }
data Extent { resources: Resources, duration_ms: u32 }

// The keys from `start` up to `end`, which isn't one of them.
data Span { start: i128, end: i128 }

const keys_per_cell: i128 = 1 << 57
const all_keys = Span { start: 0, end: keys_per_cell << 64 }

pub fn SizeTree.new() -> SizeTree { SizeTree {} }

pub fn SizeTree.insert(edit self, entry: Entry) { insert(edit @root, all_keys, item_for(entry)) }

pub fn SizeTree.remove(edit self, entry: Entry) { remove(edit @root, all_keys, item_for(entry)) }

// Returns the entry of highest rank among those that fit in `room` and take less than `time_ms`.
pub fn SizeTree.best_within(self, room: Resources, time_ms: Int) -> Entry? {
  search(@root, room, time_ms, none)
}

// The same, but that it returns `rival` if that's better.
fn search(tree: Tree, room: Resources, time_ms: Int, rival: Entry?) -> Entry? {
  :branch(branch) = tree else return rival
  best = branch.best.entry
  if rival is some(found) and found.outranks(best) { return rival }
  if not branch.least.is_within(room, time_ms) { return rival }
  if extent_of(best).is_within(room, time_ms) { return best }
  search(branch.high, room, time_ms, search(branch.low, room, time_ms, rival))
}

fn insert(edit tree: Tree, span: Span, item: Item) {
  :branch(branch) = edit tree else {
    tree = :branch(Branch { best: item, least: extent_of(item.entry), low: :empty, high: :empty })
    return
  }

  branch.least = branch.least.capped_by(extent_of(item.entry))
  loser = if item.entry.outranks(branch.best.entry) {
    replace(edit branch.best, item)
  } else {
    item
  }

  if loser.key() < span.middle() {
    insert(edit branch.low, span.low(), loser)
  } else {
    insert(edit branch.high, span.high(), loser)
  }
}

fn remove(edit tree: Tree, span: Span, item: Item) {
  :branch(branch) = edit tree else return
  var unwanted = item
  if branch.best == item {
    // The item that's next in rank moves up to take its place.
    unwanted = better_top(branch.low, branch.high) else {
      tree = :empty
      return
    }

    branch.best = unwanted
  }

  if unwanted.key() < span.middle() {
    remove(edit branch.low, span.low(), unwanted)
  } else {
    remove(edit branch.high, span.high(), unwanted)
  }

  branch.least = extent_of(branch.best.entry)
  if branch.low is :branch(low) { branch.least = branch.least.capped_by(low.least) }
  if branch.high is :branch(high) { branch.least = branch.least.capped_by(high.least) }
}

fn better_top(low: Tree, high: Tree) -> Item? {
  match (low, high) {
    (:branch(a), :branch(b)) => if a.best.entry.outranks(b.best.entry) { a.best } else { b.best }
    (:branch(only), :empty) | (:empty, :branch(only)) => only.best
    (:empty, :empty) => none
  }
}

// A cell takes its bits from the step's processors, memory and duration by turns, so the levels of
// the tree split each of those by turns. Only the speed depends on how well it does that.
fn item_for(entry: Entry) -> Item {
  sizes = [u64(entry.resources.processors), entry.resources.memory, u64(entry.duration_ms)]
  var cell: u64 = 0
  for axis, size in sizes {
    scaled = on_log_scale(size)
    for bit in 0..21 { cell |= ((scaled >> bit) & 1) << (3 * bit + axis) }
  }

  Item { entry, cell }
}

// Seven bits for the number's length, and then the fourteen that follow its first. So memory is
// split as often as the others are, whatever its unit.
fn on_log_scale(size: u64) -> u64 {
  if size == 0 { return 0 }
  zeros = size.leading_zeros()
  (u64(64 - zeros) << 14) | (((size <<% zeros) >> 49) & 0x3fff)
}

// No two steps have the same key.
fn Item.key(self) -> i128 { i128(@cell) * keys_per_cell + @entry.position }

fn Span.middle(self) -> i128 { (@start + @end) / 2 }

fn Span.low(self) -> Span { Span { start: @start, end: @middle() } }

fn Span.high(self) -> Span { Span { start: @middle(), end: @end } }

fn extent_of(entry: Entry) -> Extent {
  Extent { resources: entry.resources, duration_ms: entry.duration_ms }
}

fn Extent.capped_by(self, other: Extent) -> Extent {
  Extent {
    resources: @resources.capped_by(other.resources),
    duration_ms: min(@duration_ms, other.duration_ms),
  }
}

fn Extent.is_within(self, room: Resources, time_ms: Int) -> Bool {
  @resources.fits_in(room) and @duration_ms < time_ms
}
