// What a right outcome is, and why the last phase leaves one.
part of dinic

// The flow is valid and fills a cut, so neither can be bettered. Any other cut that's as small has
// all of the reached nodes on its source side.
pub spec fn Outcome.is_right(self, roles: [Role], links: [Link]) -> Bool {
  is_flow(roles, links, @flows)
    and value_of(roles, links, @flows) == @value
    and (every flow in @flows { flow <= @value })
    and is_side(roles, @is_reached)
    and fills(links, @flows, @is_reached)
    and capacity_of(links, @is_reached) == @value
    and every side: List<Bool> {
      if is_side(roles, side) and capacity_of(links, side) <= @value {
        every node, is_reached in @is_reached {
          if is_reached { side[node] }
        }
      }
    }
}

// No cut's capacity fits in an Int.
pub spec fn is_too_wide(roles: [Role], links: [Link]) -> Bool {
  opaque

  require are_within(links, roles.size)

  every side: List<Bool> {
    if is_side(roles, side) { capacity_of(links, side) > Int.max_value() }
  }
}

// The source side of a cut has every source, and no sink.
pub spec fn is_side(roles: [Role], side: [Bool]) -> Bool {
  side.size == roles.size and every node, role in roles {
    (if role == :source { side[node] }) and if role == :sink { not side[node] }
  }
}

pub spec fn leaves(link: Link, side: [Bool]) -> Bool {
  link.from < side.size and link.to < side.size and side[link.from] and not side[link.to]
}

spec fn enters(link: Link, side: [Bool]) -> Bool {
  link.from < side.size and link.to < side.size and not side[link.from] and side[link.to]
}

pub spec fn capacity_of(links: [Link], side: [Bool]) -> Int {
  opaque

  links.sum(link => if leaves(link, side) { link.capacity } else { 0 })
}

// Each link that leaves the side is full, and each that enters it is empty.
pub spec fn fills(links: [Link], flows: [Int], side: [Bool]) -> Bool {
  flows.size == links.size and every at, link in links {
    (if leaves(link, side) { flows[at] == link.capacity })
      and if enters(link, side) { flows[at] == 0 }
  }
}

// How far a link is from what `fills` asks of it.
spec fn slack(link: Link, flow: Int, side: [Bool]) -> Int {
  if leaves(link, side) { link.capacity - flow } else if enters(link, side) { flow } else { 0 }
}

proof fn a_cut_is_the_value_plus_slack(roles: [Role], links: [Link], flows: [Int], side: [Bool]) {
  require is_flow(roles, links, flows), is_side(roles, side)

  claim capacity_of(links, side)
    == value_of(roles, links, flows)
      + range_list(0, links.size).sum(at => slack(links[at], flows[at], side))

  (froms, tos) = (links.map(link => link.from), links.map(link => link.to))
  nodes = range_list(0, roles.size)
  positions = range_list(0, links.size)
  sums.sum_by_node(froms, flows, links.size, side)
  sums.sum_by_node(tos, flows, links.size, side)
  prove value_of(roles, links, flows)
    == nodes.sum(node => if side[node] { net_outflow(links, flows, node) } else { 0 })
  prove every node in 0..roles.size {
    net_outflow(links, flows, node)
      == sums.total_at(froms, flows, links.size, node) - sums.total_at(tos, flows, links.size, node)
  }

  prove value_of(roles, links, flows)
    == nodes.sum(node => if side[node] { sums.total_at(froms, flows, links.size, node) } else { 0 })
      - nodes.sum(node => if side[node] { sums.total_at(tos, flows, links.size, node) } else { 0 })
  prove positions.sum(at => if leaves(links[at], side) { links[at].capacity } else { 0 })
      + positions.sum(at => if side[tos[at]] { flows[at] } else { 0 })
    == positions.sum(at => if side[froms[at]] { flows[at] } else { 0 })
      + positions.sum(at => slack(links[at], flows[at], side))
}

proof fn only_a_filled_cut_equals_the_flow(
  roles: [Role],
  links: [Link],
  flows: [Int],
  side: [Bool],
) {
  require is_flow(roles, links, flows), is_side(roles, side)

  claim capacity_of(links, side) >= value_of(roles, links, flows)
  claim (capacity_of(links, side) == value_of(roles, links, flows)) == fills(links, flows, side)

  a_cut_is_the_value_plus_slack(roles, links, flows, side)
  positions = range_list(0, links.size)
  prove every at in 0..links.size {
    slack(links[at], flows[at], side)
      <= positions.sum(other => slack(links[other], flows[other], side))
  }
}

proof fn a_large_flow_needs_wide_cuts(residual: Residual, roles: [Role]) {
  require residual.has_flow(roles), residual.value(roles) > Int.max_value()

  claim are_within(residual.links, roles.size) and is_too_wide(roles, residual.links)

  prove every side: List<Bool> {
    if is_side(roles, side) { capacity_of(residual.links, side) > Int.max_value() }
  } by {
    only_a_filled_cut_equals_the_flow(roles, residual.links, residual.flows(), side)
  }
}

// A flow fills a cut just when no arc that has room leaves its source side.
proof fn no_room_leaves_a_filled_cut(residual: Residual, side: [Bool]) {
  require residual.starts.size == side.size + 1

  claim fills(residual.links, residual.flows(), side) == every at, arc in residual.arcs {
    if arc.room > 0 and side[residual.tail(at)] { side[arc.to] }
  }
}

proof fn a_filled_cut_has_each_reached_node(
  levels: [Int],
  residual: Residual,
  roles: [Role],
  side: [Bool],
) {
  require are_distances(levels, residual, roles),
    is_side(roles, side),
    fills(residual.links, residual.flows(), side)

  claim every node, level in levels {
    if level >= 0 { side[node] }
  }

  // Any node outside the side is too far away to have a level.
  no_room_leaves_a_filled_cut(residual, side)
  floors = side.map(is_inside => if is_inside { 0 } else { roles.size })
  prove every node, level in levels {
    if level >= 0 { side[node] }
  } by {
    no_node_is_below_its_floor(floors, 0, levels, residual, roles, node)
  }
}

proof fn with_no_exit_the_flow_is_maximum(
  outcome: Outcome,
  levels: [Int],
  residual: Residual,
  roles: [Role],
) {
  require are_distances(levels, residual, roles),
    are_exits([], levels, residual),
    residual.has_flow(roles)
  require outcome.flows == residual.flows(), outcome.value == residual.value(roles)
  require outcome.is_reached == levels.map(level => level >= 0)

  claim outcome.is_right(roles, residual.links)

  no_room_leaves_a_filled_cut(residual, outcome.is_reached)
  only_a_filled_cut_equals_the_flow(roles, residual.links, outcome.flows, outcome.is_reached)
  prove every side: List<Bool> {
    if is_side(roles, side) and capacity_of(residual.links, side) <= outcome.value {
      every node, is_reached in outcome.is_reached {
        if is_reached { side[node] }
      }
    }
  } by {
    only_a_filled_cut_equals_the_flow(roles, residual.links, outcome.flows, side)
    a_filled_cut_has_each_reached_node(levels, residual, roles, side)
  }
}
