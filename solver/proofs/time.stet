// Why a phase takes at most nodes times links steps, and why there are no more phases than nodes.
part of dinic

// The arcs that flow could still be sent along in this phase.
spec fn open_ahead(distances: [Int], residual: Residual) -> Int {
  opaque

  require residual.starts.size == distances.size + 1
  claim 0 <= result <= residual.arcs.size

  range_list(0, residual.arcs.size)
    .count(arc => residual.arcs[arc].room > 0 and is_ahead(distances, residual, arc))
}

proof fn sending_fills_an_arc(
  before: Residual,
  after: Residual,
  distances: [Int],
  levels: [Int],
  path: [Size],
  full: Int,
  amount: u64,
) {
  require descends(path, distances, levels, before), after.has_sent(before, path, amount)
  require 0 <= full < path.size, after.arcs[path[full]].room == 0

  claim open_ahead(distances, after) < open_ahead(distances, before)

  a_descent_is_a_path(path, distances, levels, before)
  arcs = range_list(0, before.arcs.size)
  was_open = arcs.map(arc => before.arcs[arc].room > 0 and is_ahead(distances, before, arc))
  prove every arc in 0..arcs.size {
    after.tail(arc) == before.tail(arc)
      and if after.arcs[arc].room > 0 and is_ahead(distances, after, arc) {
        was_open[arc] and arc != path[full]
      }
  }

  prove open_ahead(distances, after) <= arcs.count(arc => was_open[arc] and arc != path[full])
  count_differs_at(
    arcs,
    path[full],
    arc => was_open[arc] and arc != path[full],
    arc => was_open[arc],
  )
}

// The nodes that could still turn out to be dead ends, and the arcs that their cursors haven't
// passed.
spec fn unexplored(levels: [Int], cursors: [Size], starts: [Size]) -> Int {
  opaque

  require cursors.size == starts.size, starts.size == levels.size + 1
  claim result >= 0

  range_list(0, levels.size).sum(node => unexplored_at(levels, cursors, starts, node))
}

spec fn unexplored_at(levels: [Int], cursors: [Size], starts: [Size], node: Int) -> Int {
  require cursors.size == starts.size, starts.size == levels.size + 1, 0 <= node < levels.size

  if levels[node] > 0 { 1 + max(starts[node + 1] - cursors[node], 0) } else { 0 }
}

proof fn a_cursor_explores(levels: [Int], cursors: [Size], starts: [Size], node: Int, to: Size) {
  require cursors.size == starts.size, starts.size == levels.size + 1, 0 <= node < levels.size
  require levels[node] > 0, cursors[node] <= to <= starts[node + 1]

  claim unexplored(levels, cursors.with_item_at(node, to), starts)
    == unexplored(levels, cursors, starts) - (to - cursors[node])

  sum_differs_at(
    range_list(0, levels.size),
    node,
    other => unexplored_at(levels, cursors.with_item_at(node, to), starts, other),
    other => unexplored_at(levels, cursors, starts, other),
  )
}

proof fn a_dead_end_is_explored(levels: [Int], cursors: [Size], starts: [Size], node: Int) {
  require cursors.size == starts.size, starts.size == levels.size + 1, 0 <= node < levels.size

  claim unexplored(levels.with_item_at(node, unreached), cursors, starts)
    == unexplored(levels, cursors, starts) - unexplored_at(levels, cursors, starts, node)

  sum_differs_at(
    range_list(0, levels.size),
    node,
    other => unexplored_at(levels.with_item_at(node, unreached), cursors, starts, other),
    other => unexplored_at(levels, cursors, starts, other),
  )
}

// No node is nearer to the sources than its floor, since the floors start at 0 and no arc with room
// climbs by more than 1. And each node that has room to a sink has a floor of at least `phases`.
spec fn are_floors(floors: [Int], phases: Int, residual: Residual, roles: [Role]) -> Bool {
  floors.size == roles.size
    and residual.starts.size == roles.size + 1
    and (every node, role in roles {
      if role == :source { floors[node] == 0 }
    })
    and every at, arc in residual.arcs {
      if arc.room > 0 and roles[residual.tail(at)] != :sink {
        if roles[arc.to] == :sink {
          floors[residual.tail(at)] >= phases
        } else {
          floors[arc.to] <= floors[residual.tail(at)] + 1
        }
      }
    }
}

proof fn no_node_is_below_its_floor(
  floors: [Int],
  phases: Int,
  distances: [Int],
  residual: Residual,
  roles: [Role],
  node: Int,
) {
  require are_floors(floors, phases, residual, roles), are_attained(distances, residual, roles)
  require 0 <= node < distances.size, distances[node] >= 0

  claim floors[node] <= distances[node]
  decreases distances[node]

  prove every at, arc in residual.arcs {
    if distances[node] > 0
        and arc.to == node
        and arc.room > 0
        and distances[residual.tail(at)] == distances[node] - 1 {
      floors[node] <= distances[node]
    }
  } by {
    no_node_is_below_its_floor(floors, phases, distances, residual, roles, residual.tail(at))
  }
}

proof fn exits_are_far(
  floors: [Int],
  phases: Int,
  distances: [Int],
  exits: [Size],
  residual: Residual,
  roles: [Role],
) {
  require are_floors(floors, phases, residual, roles), are_distances(distances, residual, roles)
  require are_exits(exits, distances, residual), exits.size > 0

  claim every exit in exits { distances[residual.tail(exit)] >= phases }
  claim phases < roles.size

  prove every exit in exits { distances[residual.tail(exit)] >= phases } by {
    no_node_is_below_its_floor(floors, phases, distances, residual, roles, residual.tail(exit))
  }
}

// A dead end is now at least one step further away, and a node that wasn't reached never will be.
spec fn floors_after(distances: [Int], levels: [Int]) -> [Int] {
  require levels.size == distances.size

  range_list(0, levels.size).map(node => {
    if distances[node] < 0 { levels.size } else { distances[node] + Int(levels[node] == unreached) }
  })
}

proof fn a_phase_raises_the_floors(
  phases: Int,
  distances: [Int],
  levels: [Int],
  exits: [Size],
  before: Residual,
  after: Residual,
  roles: [Role],
) {
  require are_distances(distances, before, roles),
    after.has_layout_of(before),
    is_blocked(distances, levels, exits, after)
  require phases < roles.size,
    every exit in exits {
      exit < before.arcs.size and distances[before.tail(exit)] >= phases
    }

  claim are_floors(floors_after(distances, levels), phases + 1, after, roles)

  // Each node that still has room to a sink is a dead end, so its floor is above its old distance.
  prove every arc in 0..after.arcs.size {
    if is_exit(distances, after, arc) {
      levels[after.tail(arc)] == unreached and distances[after.tail(arc)] >= phases
    }
  }
}
