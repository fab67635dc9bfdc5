// The ready steps, from which the best one that fits is chosen.

import ./ranking { Entry, Ranking, is_no_worse }
import ./size_tree { SizeTree, is_wanted }
import ./step { Resources }

pub type Queue {
  pub readonly slots: List<Entry?> = [],  // Each step's entry, while it's ready.
  // A build's steps take only a few different numbers of processors, so we search each number's
  // ranking by memory. One ranking couldn't skip a mix of steps that are too large in either way.
  by_processors: Map<u32, Ranking> = Map(),
  marked: Ranking = Ranking.new(),
  // All the entries again, from the first marked one on. A build with no marks doesn't pay for it.
  by_size: SizeTree? = none,
}
  // The rankings hold just what the slots do.
  claim every at, slot in @slots {
    if slot is some(entry) {
      entry.position == at
        and @by_processors.get(entry.resources.processors) is some(ranking)
        and ranking.has(entry)
    }
  }
  claim every processors, ranking in @by_processors {
    every e: Entry {
      if ranking.has(e) {
        e.resources.processors == processors
          and e.position < @slots.size
          and @slots[e.position] == e
      }
    }
  }
  claim every e: Entry { @marked.has(e) == (e.is_marked and is_listed(e, @slots)) }
  claim every e: Entry {
    if @by_size is some(tree) { tree.has(e) == is_listed(e, @slots) } else { not @marked.has(e) }
  }

spec fn is_listed(entry: Entry, slots: [Entry?]) -> Bool {
  entry.position < slots.size and slots[entry.position] == entry
}

pub fn Queue.new() -> Queue { Queue {} }

// Makes room for more steps, which aren't ready yet.
pub fn Queue.grow_by(edit self, count: Size) { @slots.grow_by(count, none) }

// Adds a step, or replaces its entry.
pub fn Queue.put(edit self, entry: Entry) {
  proved require entry.position < @slots.size
  claim @slots == (old @slots).with_item_at(entry.position, entry)

  @remove(entry.position)
  if entry.is_marked and @by_size is none { @by_size = size_tree_of(@slots) }
  @slots[entry.position] = entry
  @by_processors.get_or_insert(entry.resources.processors, Ranking.new()).insert(entry)
  if entry.is_marked { @marked.insert(entry) }
  if edit @by_size is some(tree) { tree.insert(entry) }
}

fn size_tree_of(slots: [Entry?]) -> SizeTree {
  proved require every at, slot in slots {
    if slot is some(entry) { entry.position == at }
  }

  claim every e: Entry { result.has(e) == is_listed(e, slots) }

  var tree = SizeTree.new()
  for at, slot in slots {
    invariant every e: Entry { tree.has(e) == (e.position < at and is_listed(e, slots)) }

    if slot is some(entry) { tree.insert(entry) }
  }

  tree
}

// Removes a step, if it's here.
pub fn Queue.remove(edit self, position: Size) {
  proved require position < @slots.size
  claim @slots == (old @slots).with_item_at(position, none)

  entry = @slots[position].take() else return
  processors = entry.resources.processors
  edit ranking = @by_processors.get(processors) else panic("every entry is in a ranking")
  ranking.remove(entry)
  if ranking.is_empty() { _ = @by_processors.swap_remove(processors) }
  if entry.is_marked { @marked.remove(entry) }
  if edit @by_size is some(tree) { tree.remove(entry) }
}

// Returns the marked entry of highest rank, whether or not it fits.
pub fn Queue.best_marked(self) -> Entry? {
  claim if result is some(best) { @slots[best.position] == best and best.is_marked }
  claim every slot in @slots {
    if slot is some(entry) and entry.is_marked { is_no_worse(result, entry) }
  }

  @marked.first()
}

// Returns the entry of highest rank among those that fit.
pub fn Queue.best_within(self, room: Resources) -> Entry? {
  claim if result is some(best) {
    @slots[best.position] == best and best.resources.fits_in(room)
  }

  claim every slot in @slots {
    if slot is some(entry) and entry.resources.fits_in(room) { is_no_worse(result, entry) }
  }

  var best: Entry? = none
  for processors, ranking in @by_processors {
    invariant every slot in @slots {
      if slot is some(entry) and entry.resources.fits_in(room) {
        _rest.has(entry.resources.processors) or is_no_worse(best, entry)
      }
    }

    if processors > room.processors { continue }
    found = ranking.first_within(room.memory) else continue
    if best is some(rival) and rival.outranks(found) { continue }
    best = found
  }

  best
}

// The same, among those that take less than `time_ms`.
pub fn Queue.best_short_within(self, room: Resources, time_ms: Int) -> Entry? {
  proved require any slot in @slots { slot is some(entry) and entry.is_marked }
  claim if result is some(best) {
    @slots[best.position] == best and is_wanted(best, room, time_ms)
  }

  claim every slot in @slots {
    if slot is some(entry) and is_wanted(entry, room, time_ms) { is_no_worse(result, entry) }
  }

  tree = @by_size else panic("the first marked entry sorts them all by size")
  tree.best_within(room, time_ms)
}
