// Why lengths that agree with their dependents' are those of the longest chains.

part of dispatcher

proof fn first_heads_the_longest(build: Dispatcher, terms: Terms, at: Position) {
  spec nodes = build.plan.nodes
  spec lengths = terms.chains

  require rules.are_chains(lengths, nodes) and at < nodes.size and nodes[at].state is :pending
  require rules.goes_first(at, nodes, terms)

  claim rules.heads_the_longest(at, nodes, terms)

  prove every other in 0..nodes.size {
    every rival: Chain {
      if rules.may_launch(other, nodes, terms) and rules.is_headed_by(rival, other, nodes) {
        rules.duration(rival, nodes) <= lengths[at]
      }
    }
  } by {
    no_chain_is_longer(rival, other, lengths, nodes)
  }

  some_chain_is_as_long(build, lengths, at)
}

proof fn no_chain_is_longer(chain: Chain, at: Int, lengths: [Int], nodes: [Node]) {
  require rules.are_chains(lengths, nodes) and rules.is_headed_by(chain, at, nodes)
  claim rules.duration(chain, nodes) <= lengths[at]
  decreases chain.steps.size

  if chain.steps.size > 1 {
    spec rest = Chain { steps: chain.steps[1..] }
    no_chain_is_longer(rest, chain.steps[1], lengths, nodes)
  }
}

spec fn has_chain(at: Int, length: Int, nodes: [Node]) -> Bool {
  any chain: Chain {
    rules.is_headed_by(chain, at, nodes) and rules.duration(chain, nodes) == length
  }
}

// Each step on the chain is deeper than the last, so it comes to an end.
proof fn some_chain_is_as_long(build: Dispatcher, lengths: [Int], at: Position) {
  spec nodes = build.plan.nodes

  require rules.are_chains(lengths, nodes) and at < nodes.size and nodes[at].state is :pending

  claim has_chain(at, lengths[at], nodes)

  decreases build.depths.of.count(depth => depth > build.depths.of[at])

  spec rest = lengths[at] - nodes[at].step.duration_ms
  prove rules.is_chain_length(at, lengths, nodes)
  if rest == 0 {
    spec alone = Chain { steps: [at] }
    prove rules.is_headed_by(alone, at, nodes) and rules.duration(alone, nodes) == lengths[at]
  } else {
    prove every next, node in nodes {
      if rules.waits_for(node, at) and lengths[next] == rest { has_chain(at, lengths[at], nodes) }
    } by {
      fewer_are_deeper(build.depths.of, build.depths.of[at], next)
      some_chain_is_as_long(build, lengths, next)
      chain_grows(at, next, rest, nodes)
    }
  }
}

proof fn fewer_are_deeper(depths: [Int], than: Int, at: Position) {
  require at < depths.size and depths[at] > than
  claim depths.count(depth => depth > depths[at]) < depths.count(depth => depth > than)
}

proof fn chain_grows(at: Position, next: Position, length: Int, nodes: [Node]) {
  require at < nodes.size and next < nodes.size and nodes[at].state is :pending
  require rules.waits_for(nodes[next], at) and has_chain(next, length, nodes)
  claim has_chain(at, nodes[at].step.duration_ms + length, nodes)

  prove every chain: Chain {
    if rules.is_headed_by(chain, next, nodes) and rules.duration(chain, nodes) == length {
      has_chain(at, nodes[at].step.duration_ms + length, nodes)
    }
  } by {
    spec longer = Chain { steps: [at] + chain.steps }
    prove rules.is_headed_by(longer, at, nodes)
    prove rules.duration(longer, nodes) == nodes[at].step.duration_ms + length
  }
}
