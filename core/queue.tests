import random

test "the queue chooses as a search of every entry does" (seed: u64) {
  var rng = random.new(seed), queue = Queue.new(), entries = List<Entry>()
  queue.grow_by(60)
  for _ in 0..200 {
    position = rng.below(60)
    entries.retain(entry => entry.position != position)
    if rng.below(3) == 0 {
      queue.remove(position)
    } else {
      entry = Entry { position, priority: rng.below(8), resources: some_resources(edit rng) }
      queue.put(entry)
      entries.push(entry)
    }

    room = some_resources(edit rng)
    fitting = entries.filter(entry => entry.resources.fits_in(room))
    expect queue.best_within(room) == fitting.min_by(entry => (-entry.priority, entry.position))
  }
}

fn some_resources(edit rng: random.Rng) -> Resources {
  Resources { processors: u32(rng.below(4)), memory: u64(rng.below(20)) }
}
