// What's true while a phase sends its flow. Here `distances` are the levels that it began with, and
// `levels` are the same, except that each dead end is `unreached`.
part of dinic

// The arc has room, and comes from one level below where it leads.
spec fn is_way_in(levels: [Int], residual: Residual, arc: Int) -> Bool {
  require 0 <= arc < residual.arcs.size, residual.starts.size == levels.size + 1

  residual.arcs[arc].room > 0 and levels[residual.tail(arc)] == levels[residual.arcs[arc].to] - 1
}

spec fn are_cursors(cursors: [Size], residual: Residual) -> Bool {
  cursors.size == residual.starts.size and every node in 0..cursors.size - 1 {
    residual.starts[node] <= cursors[node] <= residual.starts[node + 1]
  }
}

// The arc has room, and leads one level up from a node that isn't a dead end.
spec fn leads_up(distances: [Int], levels: [Int], residual: Residual, arc: Int) -> Bool {
  require 0 <= arc < residual.arcs.size,
    residual.starts.size == levels.size + 1,
    distances.size == levels.size

  level = levels[residual.tail(arc)]
  residual.arcs[arc].room > 0 and level >= 0 and distances[residual.arcs[arc].to] == level + 1
}

// No arc with room skips a level, and only a dead end leads up to a dead end.
spec fn has_dead_ends(distances: [Int], levels: [Int], residual: Residual) -> Bool {
  levels.size == distances.size
    and residual.starts.size == levels.size + 1
    and (every node, level in levels {
      level == distances[node] or (level == unreached and distances[node] > 0)
    })
    and every at, arc in residual.arcs {
      (if arc.room > 0 and distances[residual.tail(at)] >= 0 { is_near(distances, residual, at) })
        and if leads_up(distances, levels, residual, at) { levels[arc.to] != unreached }
    }
}

// And no cursor has passed an arc that leads up.
spec fn is_partway(distances: [Int], levels: [Int], cursors: [Size], residual: Residual) -> Bool {
  has_dead_ends(distances, levels, residual)
    and are_cursors(cursors, residual)
    and every at, arc in residual.arcs {
      if leads_up(distances, levels, residual, at) { cursors[arc.to] <= arc.twin }
    }
}

// The first `untouched` exits still have room, and each after the first `pending` is full or leaves
// a dead end. There's no new one.
spec fn are_pending(
  exits: [Size],
  untouched: Int,
  pending: Int,
  distances: [Int],
  levels: [Int],
  residual: Residual,
) -> Bool {
  levels.size == distances.size
    and 0 <= untouched <= pending <= exits.size
    and (every at in 0..untouched { is_exit(distances, residual, exits[at]) })
    and (every at in pending..exits.size { not is_exit(levels, residual, exits[at]) })
    and every arc in 0..residual.arcs.size {
      if is_exit(distances, residual, arc) { exits.has(arc) }
    }
}

// Each exit that still has room leaves a dead end.
spec fn is_blocked(distances: [Int], levels: [Int], exits: [Size], residual: Residual) -> Bool {
  has_dead_ends(distances, levels, residual)
    and are_pending(exits, 0, 0, distances, levels, residual)
}

// The path starts with an exit, and goes back one level at each step. Only an exit that's alone may
// leave a dead end.
spec fn descends(path: [Size], distances: [Int], levels: [Int], residual: Residual) -> Bool {
  opaque

  claim if result {
    path.size > 0
      and path[path.size - 1] < residual.arcs.size
      and levels.size == distances.size
      and is_exit(distances, residual, path[0])
  }

  claim if result {
    0
      <= distances[residual.tail(path[path.size - 1])]
      == distances[residual.tail(path[0])] - path.size + 1
  }

  claim if result {
    path.size == 1 or levels[residual.tail(path[path.size - 1])] != unreached
  }

  levels.size == distances.size
    and path.size > 0
    and is_exit(distances, residual, path[0])
    and (every step, arc in path {
      arc < residual.arcs.size
        and residual.arcs[arc].room > 0
        and distances[residual.tail(arc)] == distances[residual.tail(path[0])] - step
        and distances[residual.tail(arc)] >= 0
        and (path.size == 1 or levels[residual.tail(arc)] != unreached)
    })
    and every step in 1..path.size {
      residual.arcs[path[step]].to == residual.tail(path[step - 1])
    }
}

proof fn a_descent_is_a_path(path: [Size], distances: [Int], levels: [Int], residual: Residual) {
  require descends(path, distances, levels, residual)

  claim residual.is_path(path)
  claim every arc in path { is_ahead(distances, residual, arc) }
}

proof fn a_descent_goes_on(
  path: [Size],
  arc: Size,
  distances: [Int],
  levels: [Int],
  residual: Residual,
) {
  require descends(path, distances, levels, residual), has_dead_ends(distances, levels, residual)
  require arc < residual.arcs.size, residual.arcs[arc].to == residual.tail(path[path.size - 1])
  require is_way_in(levels, residual, arc), levels[residual.arcs[arc].to] > 0

  claim descends(path + [arc], distances, levels, residual)
}

proof fn a_descent_turns_back(path: [Size], distances: [Int], levels: [Int], residual: Residual) {
  require descends(path, distances, levels, residual)

  claim path.size == 1
    or descends(
      path[..path.size - 1],
      distances,
      levels.with_item_at(residual.tail(path[path.size - 1]), unreached),
      residual,
    )
}

proof fn sending_leaves_a_descent(
  before: Residual,
  after: Residual,
  distances: [Int],
  levels: [Int],
  path: [Size],
  kept: Int,
) {
  require descends(path, distances, levels, before),
    after.has_layout_of(before),
    0 <= kept < path.size
  require every arc in path[..kept] { arc < after.arcs.size and after.arcs[arc].room > 0 }

  claim kept == 0 or descends(path[..kept], distances, levels, after)
}

// The arc leads one level up, or to a sink, whether or not it has room. Flow is only sent along
// those.
spec fn is_ahead(distances: [Int], residual: Residual, arc: Int) -> Bool {
  require 0 <= arc < residual.arcs.size, residual.starts.size == distances.size + 1

  (from, to) = (distances[residual.tail(arc)], distances[residual.arcs[arc].to])
  from >= 0 and (to == at_sink or to == from + 1)
}

proof fn sending_keeps_a_flow(
  before: Residual,
  after: Residual,
  roles: [Role],
  distances: [Int],
  levels: [Int],
  path: [Size],
  amount: u64,
) {
  require before.has_flow(roles),
    descends(path, distances, levels, before),
    after.has_sent(before, path, amount)
  require every node, distance in distances { suits(distance, roles[node]) }
  require distances[before.tail(path[path.size - 1])] == 0

  claim after.has_flow(roles) and after.value(roles) == before.value(roles) + amount

  a_descent_is_a_path(path, distances, levels, before)
  prove after.value(roles) == before.value(roles) + amount by {
    sum_differs_at(
      range_list(0, roles.size),
      before.tail(path[path.size - 1]),
      node => if roles[node] == :source {
        net_outflow(after.links, after.flows(), node)
      } else {
        0
      },
      node => if roles[node] == :source {
        net_outflow(before.links, before.flows(), node)
      } else {
        0
      },
    )
  }

  prove every at, link in after.links {
    before.flows()[at] - amount <= after.flows()[at] <= before.flows()[at] + amount
      and if roles[link.to] == :source or roles[link.from] == :sink { after.flows()[at] == 0 }
  } by {
    prove if roles[link.to] == :source or roles[link.from] == :sink {
      before.flows()[at] == 0 and not path.has(before.arcs[before.backward_arcs[at]].twin)
    }
  }

  prove is_flow(roles, after.links, after.flows())
}

// Only the twins of the path's arcs gain room, and they lead down.
proof fn sending_opens_no_way_up(
  before: Residual,
  after: Residual,
  distances: [Int],
  levels: [Int],
  cursors: [Size],
  path: [Size],
  amount: u64,
) {
  require descends(path, distances, levels, before), after.has_sent(before, path, amount)
  require is_partway(distances, levels, cursors, before)

  claim is_partway(distances, levels, cursors, after)

  prove every at, arc in after.arcs {
    after.tail(at) == before.tail(at)
      and (arc.room <= before.arcs[at].room or is_ahead(distances, before, arc.twin))
  }
}

proof fn sending_leaves_other_exits(
  before: Residual,
  after: Residual,
  distances: [Int],
  levels: [Int],
  exits: [Size],
  at: Int,
  path: [Size],
  amount: u64,
) {
  require descends(path, distances, levels, before), after.has_sent(before, path, amount)
  require are_pending(exits, at, at + 1, distances, levels, before),
    path[0] == exits[at],
    exits.all_distinct(exit => exit)
  require has_dead_ends(distances, levels, before)

  claim are_pending(exits, at, at + 1, distances, levels, after)

  prove every other, arc in after.arcs {
    after.tail(other) == before.tail(other)
      and if distances[arc.to] == at_sink {
        arc.room <= before.arcs[other].room
          and (other == path[0] or arc.room == before.arcs[other].room)
      }
  }
}
