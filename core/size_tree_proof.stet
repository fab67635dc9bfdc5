// What it means for the tree to be in order, and why it then stays shallow.

part of size_tree

spec fn holds(tree: Tree, item: Item) -> Bool {
  :branch(branch) = tree else return false
  item == branch.best or holds(branch.low, item) or holds(branch.high, item)
}

// Each branch holds the best of its steps, and no `least` is too high.
spec fn is_heap(tree: Tree) -> Bool {
  :branch(branch) = tree else return true
  is_heap(branch.low)
    and is_heap(branch.high)
    and every i: Item {
      if holds(tree, i) { not i.entry.outranks(branch.best.entry) }
    }
    and every i: Item {
      if holds(tree, i) { is_no_larger(branch.least, i) }
    }
}

spec fn is_no_larger(least: Extent, item: Item) -> Bool {
  least.resources.fits_in(item.entry.resources) and least.duration_ms <= item.entry.duration_ms
}

spec fn has_no_step_twice(tree: Tree) -> Bool {
  every a: Item {
    every b: Item {
      if holds(tree, a) and holds(tree, b) and a.entry.position == b.entry.position { a == b }
    }
  }
}

spec fn is_inside(item: Item, span: Span) -> Bool { span.start <= item.key() < span.end }

// Each item is on the side that its key leads to, and no item is below itself.
spec fn is_split(tree: Tree, span: Span) -> Bool {
  :branch(branch) = tree else return true
  is_split(branch.low, span.low())
    and is_split(branch.high, span.high())
    and every i: Item {
      if holds(tree, i) { is_inside(i, span) }
    }
    and not holds(branch.low, branch.best)
    and not holds(branch.high, branch.best)
}

spec fn depth_of(tree: Tree) -> Int {
  :branch(branch) = tree else return 0
  1 + max(depth_of(branch.low), depth_of(branch.high))
}

// Each level halves the span, and a span of one key has room for only one step.
proof fn sound_is_shallow(tree: Tree, span: Span, halvings: Int) {
  require is_split(tree, span) and has_no_step_twice(tree)
  require halvings >= 0 and span.end - span.start <= 1 << halvings
  claim depth_of(tree) <= halvings + 1

  if tree is :branch(branch) {
    if halvings > 0 {
      sound_is_shallow(branch.low, span.low(), halvings - 1)
      sound_is_shallow(branch.high, span.high(), halvings - 1)
    }
  }
}
