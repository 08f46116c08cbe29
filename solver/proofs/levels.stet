// What a phase's levels and exits are, and what's true partway through the search for them.
part of dinic

// Each level is a node's distance from the sources, along arcs that have room and not through a
// sink.
spec fn are_distances(levels: [Int], residual: Residual, roles: [Role]) -> Bool {
  are_attained(levels, residual, roles)
    and (every level in levels { level < roles.size })
    and every at, arc in residual.arcs {
      if arc.room > 0 and levels[residual.tail(at)] >= 0 { is_near(levels, residual, at) }
    }
}

// Each node that has a level is a source, or can be reached from the level below.
spec fn are_attained(levels: [Int], residual: Residual, roles: [Role]) -> Bool {
  levels.size == roles.size
    and residual.starts.size == roles.size + 1
    and (every node, level in levels { suits(level, roles[node]) })
    and every node, level in levels {
      if level > 0 {
        any at, arc in residual.arcs {
          arc.to == node and arc.room > 0 and levels[residual.tail(at)] == level - 1
        }
      }
    }
}

spec fn suits(level: Int, role: Role) -> Bool {
  match role {
    :source => level == 0
    :sink => level == at_sink
    :inner => level == unreached or level > 0
  }
}

// The arc leads to a sink, or to a node that's at most one level up.
spec fn is_near(levels: [Int], residual: Residual, arc: Int) -> Bool {
  require 0 <= arc < residual.arcs.size, residual.starts.size == levels.size + 1

  level = levels[residual.arcs[arc].to]
  level == at_sink or 0 <= level <= levels[residual.tail(arc)] + 1
}

// The arc has room, and leads to a sink from a node that has a level.
spec fn is_exit(levels: [Int], residual: Residual, arc: Int) -> Bool {
  residual.starts.size == levels.size + 1
    and 0 <= arc < residual.arcs.size
    and residual.arcs[arc].room > 0
    and levels[residual.tail(arc)] >= 0
    and levels[residual.arcs[arc].to] == at_sink
}

// The list has each exit once, and nothing else.
spec fn are_exits(exits: [Size], levels: [Int], residual: Residual) -> Bool {
  exits.all_distinct(exit => exit)
    and (every exit in exits { is_exit(levels, residual, exit) })
    and every arc in 0..residual.arcs.size {
      if is_exit(levels, residual, arc) { exits.has(arc) }
    }
}

// The queue has each node that has a level once, at its entry in `places`, and lower levels first.
spec fn is_queue(queue: [Size], places: [Int], levels: [Int]) -> Bool {
  levels.size <= places.size
    and (every place, node in queue {
      node < levels.size and 0 <= levels[node] <= place and places[node] == place
    })
    and (every node, level in levels {
      if level >= 0 {
        0 <= places[node] < queue.size and queue[places[node]] == node
      }
    })
    and every later in 0..queue.size {
      every earlier in 0..later { levels[queue[earlier]] <= levels[queue[later]] }
    }
}

spec fn is_search(
  queue: [Size],
  places: [Int],
  levels: [Int],
  residual: Residual,
  roles: [Role],
) -> Bool {
  are_attained(levels, residual, roles) and is_queue(queue, places, levels)
}

// The search has followed every arc of the queue's first `done` nodes, and the next node's arcs
// that come before `next`.
spec fn has_followed(
  done: Int,
  next: Int,
  places: [Int],
  levels: [Int],
  exits: [Size],
  residual: Residual,
) -> Bool {
  residual.starts.size == levels.size + 1
    and levels.size <= places.size
    and exits.all_distinct(exit => exit)
    and (every exit in exits {
      is_exit(levels, residual, exit) and is_before(places[residual.tail(exit)], exit, done, next)
    })
    and every at, arc in residual.arcs {
      if arc.room > 0
          and levels[residual.tail(at)] >= 0
          and is_before(places[residual.tail(at)], at, done, next) {
        is_near(levels, residual, at) and if levels[arc.to] == at_sink { exits.has(at) }
      }
    }
}

spec fn is_before(place: Int, arc: Int, done: Int, next: Int) -> Bool {
  place < done or (place == done and arc < next)
}

proof fn the_queue_is_short(queue: [Size], places: [Int], levels: [Int]) {
  require is_queue(queue, places, levels)

  claim queue.size <= levels.size

  pigeonhole_in_range(queue, node => node, 0, levels.size)
}
