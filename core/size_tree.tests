import random

test "the tree chooses as a search of every entry does" (seed: u64) {
  // The sizes are all alike, or small, or far apart, or too close for their cells to differ.
  sizes: List<u64> =
    each([7], [0, 1, 2, 3, 4], [0, 9, 1 << 20, u64.max_value()], [1 << 30, (1 << 30) + 1])
  var rng = random.new(seed), tree = SizeTree.new(), entries = List<Entry>()
  for position in 0..300 {
    if rng.below(5) < 2 and not entries.is_empty() {
      tree.remove(entries.swap_remove(rng.below(entries.size)))
    } else {
      size = some_extent(edit rng, sizes)
      entry = Entry {
        position,
        priority: rng.below(8),
        resources: size.resources,
        duration_ms: size.duration_ms,
      }

      tree.insert(entry)
      entries.push(entry)
    }

    limit = some_extent(edit rng, sizes)
    time_ms = Int(limit.duration_ms) + rng.below(3) - 1
    fitting = entries.filter(e => e.resources.fits_in(limit.resources) and e.duration_ms < time_ms)
    expect tree.best_within(limit.resources, time_ms)
      == fitting.min_by(e => (-e.priority, e.position))
  }
}

fn some_extent(edit rng: random.Rng, sizes: [u64]) -> Extent {
  resources = Resources {
    processors: u32.wrap(sizes[rng.below(sizes.size)]),
    memory: sizes[rng.below(sizes.size)],
  }

  Extent { resources, duration_ms: u32.wrap(sizes[rng.below(sizes.size)]) }
}
