// The ready steps, from which the best one that fits is chosen.

import ./ranking { Entry, Ranking }
import ./step { Resources }

pub type Queue {
  pub readonly slots: List<Entry?> = [],  // Each step's entry, while it's ready.
  // A build's steps take only a few different numbers of processors, so we search each number's
  // ranking by memory. One ranking couldn't skip a mix of steps that are too large in either way.
  by_processors: Map<u32, Ranking> = Map(),
}

pub fn Queue.new() -> Queue { Queue {} }

// Makes room for more steps, which aren't ready yet.
pub fn Queue.grow_by(edit self, count: Size) { @slots.grow_by(count, none) }

// Adds a step, or replaces its entry.
pub fn Queue.put(edit self, entry: Entry) {
  @remove(entry.position)
  @slots[entry.position] = entry
  @by_processors.get_or_insert(entry.resources.processors, Ranking.new()).insert(entry)
}

// Removes a step, if it's here.
pub fn Queue.remove(edit self, position: Size) {
  entry = @slots[position].take() else return
  processors = entry.resources.processors
  edit ranking = @by_processors.get(processors) else panic("every entry is in a ranking")
  ranking.remove(entry)
  if ranking.is_empty() { _ = @by_processors.swap_remove(processors) }
}

// Returns the entry of highest rank among those that fit.
pub fn Queue.best_within(self, room: Resources) -> Entry? {
  var best: Entry? = none
  for processors, ranking in @by_processors {
    if processors > room.processors { continue }
    found = ranking.first_within(room.memory) else continue
    if best is some(rival) and rival.outranks(found) { continue }
    best = found
  }

  best
}
