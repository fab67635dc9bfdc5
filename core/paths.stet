// Finds whether one step needs another, so that a discovered need can't close a cycle.

import ./plan { Plan, Position }

type Search = found(List<Position>) | no_path | gave_up

// Returns a path on which each step needs the next, if there is one. `to` mustn't have started.
//
// Either end may lead to most of the graph, as a final package and a shared tool do. So we search
// from each in turn, with a growing budget, and the cost is that of the smaller side.
pub fn path_of_needs(plan: Plan, from: Position, to: Position) -> List<Position>? {
  var budget = 16
  loop {
    match search(to, from, budget, at => plan.dependents[at][..]) {
      :found(path) => return path
      :no_path => return none
      :gave_up => {}
    }

    // A need that's met has started, and so has all that it needs, so it can't lead to `to`.
    match search(from, to, budget, at => plan.nodes[at].needs[plan.nodes[at].needs_met..]) {
      :found(path) => return path.reversed()
      :no_path => return none
      :gave_up => budget *= 4
    }
  }
}

// Follows at most `budget` edges. A path that it finds goes from `goal` back to `start`.
fn search(
  start: Position,
  goal: Position,
  budget: Int,
  edges: fn(Position) -> [Position],
) -> Search {
  var came_from = Map<Position, Position?>(), unvisited: List<Position> = [start], followed = 0
  came_from[start] = none
  while unvisited.pop() is some(at) {
    if at == goal { return :found(path_back(came_from, goal)) }
    followed += edges(at).size
    if followed > budget { return :gave_up }

    for next in edges(at) {
      if came_from.has(next) { continue }
      came_from[next] = at
      unvisited.push(next)
    }
  }

  :no_path
}

fn path_back(came_from: Map<Position, Position?>, goal: Position) -> List<Position> {
  var path: List<Position> = [goal], at = goal
  while came_from.get(at) is some(some(previous)) {
    path.push(previous)
    at = previous
  }

  path
}
