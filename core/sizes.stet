// A list of sizes that always knows the most that any one of them takes of each resource.
//
// The positions form a binary tree, in which those below `at` are `2 * at + 1` and `2 * at + 2`. So
// a change only has to be carried up to the root, and usually stops well short of it.

import ./step { Resources }

pub const no_size = Resources { processors: 0, memory: 0 }

pub type Sizes {
  pub readonly of: List<Resources> = [],
  peaks: List<Resources> = [],  // The least room that a size fits in, along with each one below it.
}
  claim @peaks.size == @of.size
  claim every at, peak in @peaks { peak == peak_for(at, @of, @peaks) }

fn peak_for(at: Size, sizes: [Resources], peaks: [Resources]) -> Resources {
  proved require at < sizes.size

  left = peaks.get(2 * at + 1) else no_size
  right = peaks.get(2 * at + 2) else no_size
  sizes[at].raised_to(left).raised_to(right)
}

pub fn Sizes.new() -> Sizes { Sizes {} }

pub fn Sizes.push(edit self, size: Resources) {
  claim @of == old @of + [size]

  @of.push(no_size)
  @peaks.push(no_size)
  @set(@of.size - 1, size)
}

pub fn Sizes.set(edit self, position: Size, size: Resources) {
  proved require position < @of.size
  claim @of == (old @of).with_item_at(position, size)

  @of[position] = size
  var at = position
  loop {
    decreases at
    invariant at < @peaks.size and @peaks.size == @of.size
    invariant every other, peak in @peaks { other == at or peak == peak_for(other, @of, @peaks) }

    now = peak_for(at, @of, @peaks)
    if replace(edit @peaks[at], now) == now or at == 0 { return }
    at = (at - 1) / 2
  }
}

// The least room that each of the sizes fits in.
pub fn Sizes.largest(self) -> Resources {
  claim every size in @of { size.fits_in(result) }
  claim is_reached(result, @of)

  root = @peaks.first() else return no_size
  prove every at, size in @of { size.fits_in(root) } by { fits_in_the_root(self, at) }
  proof peak_is_reached(self, 0)
  root
}

spec fn is_reached(peak: Resources, sizes: [Resources]) -> Bool {
  (peak.processors == 0 or any size in sizes { size.processors == peak.processors })
    and (peak.memory == 0 or any size in sizes { size.memory == peak.memory })
}

proof fn fits_in_the_root(sizes: Sizes, at: Size) {
  require at < sizes.peaks.size
  claim sizes.peaks[at].fits_in(sizes.peaks[0])
  decreases at

  if at > 0 { fits_in_the_root(sizes, (at - 1) / 2) }
}

proof fn peak_is_reached(sizes: Sizes, at: Size) {
  require at < sizes.peaks.size
  claim is_reached(sizes.peaks[at], sizes.of)
  decreases sizes.peaks.size - at

  if 2 * at + 1 < sizes.peaks.size { peak_is_reached(sizes, 2 * at + 1) }
  if 2 * at + 2 < sizes.peaks.size { peak_is_reached(sizes, 2 * at + 2) }
}
