// What a right outcome is, and why the last phase leaves one.
part of dinic

// The flow is valid and fills a cut, so neither can be bettered. Any other cut that's as small has
// all of the reached nodes on its source side.
pub spec fn Outcome.is_right(self, roles: [Role], links: [Link]) -> Bool {
  is_flow(roles, links, @flows)
    and value_of(roles, links, @flows) == @value
    and is_side(roles, @is_reached)
    and fills(links, @flows, @is_reached)
    and capacity_of(links, @is_reached) == @value
    and every side: List<Bool> {
      if is_side(roles, side) and capacity_of(links, side) <= @value {
        every node, is_reached in @is_reached {
          if is_reached { side[node] }
        }
      }
    }
}

// No cut's capacity fits in an Int.
pub spec fn is_too_wide(roles: [Role], links: [Link]) -> Bool {
  opaque

  require are_within(links, roles.size)

  every side: List<Bool> {
    if is_side(roles, side) { capacity_of(links, side) > Int.max_value() }
  }
}

// The source side of a cut has every source, and no sink.
pub spec fn is_side(roles: [Role], side: [Bool]) -> Bool {
  side.size == roles.size and every node, role in roles {
    (if role == :source { side[node] }) and if role == :sink { not side[node] }
  }
}

pub spec fn leaves(link: Link, side: [Bool]) -> Bool {
  link.from < side.size and link.to < side.size and side[link.from] and not side[link.to]
}

spec fn enters(link: Link, side: [Bool]) -> Bool {
  link.from < side.size and link.to < side.size and not side[link.from] and side[link.to]
}

pub spec fn capacity_of(links: [Link], side: [Bool]) -> Int {
  opaque

  links.sum(link => if leaves(link, side) { link.capacity } else { 0 })
}

// Each link that leaves the side is full, and each that enters it is empty.
pub spec fn fills(links: [Link], flows: [Int], side: [Bool]) -> Bool {
  flows.size == links.size and every at, link in links {
    (if leaves(link, side) { flows[at] == link.capacity })
      and if enters(link, side) { flows[at] == 0 }
  }
}

// How far a link is from what `fills` asks of it.
spec fn slack(link: Link, flow: Int, side: [Bool]) -> Int {
  if leaves(link, side) { link.capacity - flow } else if enters(link, side) { flow } else { 0 }
}

proof fn a_cut_is_the_value_plus_slack(roles: [Role], links: [Link], flows: [Int], side: [Bool]) {
  require is_flow(roles, links, flows), is_side(roles, side)

  claim capacity_of(links, side)
    == value_of(roles, links, flows)
      + range_list(0, links.size).sum(at => slack(links[at], flows[at], side))

  positions = range_list(0, links.size)
  net_outflow_of_a_side(links, flows, side)
  prove positions.sum(at => if leaves(links[at], side) { links[at].capacity } else { 0 })
      + positions.sum(at => if side[links[at].to] { flows[at] } else { 0 })
    == positions.sum(at => if side[links[at].from] { flows[at] } else { 0 })
      + positions.sum(at => slack(links[at], flows[at], side))
}

pub proof fn only_a_filled_cut_equals_the_flow(
  roles: [Role],
  links: [Link],
  flows: [Int],
  side: [Bool],
) {
  require is_flow(roles, links, flows), is_side(roles, side)

  claim capacity_of(links, side) >= value_of(roles, links, flows)
  claim (capacity_of(links, side) == value_of(roles, links, flows)) == fills(links, flows, side)

  a_cut_is_the_value_plus_slack(roles, links, flows, side)
  positions = range_list(0, links.size)
  prove every at in 0..links.size {
    slack(links[at], flows[at], side)
      <= positions.sum(other => slack(links[other], flows[other], side))
  }
}

// The net outflows of a side's nodes add up to what leaves the side, less what enters it.
pub proof fn net_outflow_of_a_side(links: [Link], flows: [Int], side: [Bool]) {
  require flows.size == links.size, are_within(links, side.size)

  claim range_list(0, side.size)
      .sum(node => if side[node] { net_outflow(links, flows, node) } else { 0 })
    == range_list(0, links.size).sum(at => if side[links[at].from] { flows[at] } else { 0 })
      - range_list(0, links.size).sum(at => if side[links[at].to] { flows[at] } else { 0 })

  (froms, tos) = (links.map(link => link.from), links.map(link => link.to))
  nodes = range_list(0, side.size)
  sums.sum_by_node(froms, flows, links.size, side)
  sums.sum_by_node(tos, flows, links.size, side)
  prove every node in 0..side.size {
    net_outflow(links, flows, node)
      == sums.total_at(froms, flows, links.size, node) - sums.total_at(tos, flows, links.size, node)
  }

  prove nodes.sum(node => if side[node] { net_outflow(links, flows, node) } else { 0 })
    == nodes.sum(node => if side[node] { sums.total_at(froms, flows, links.size, node) } else { 0 })
      - nodes.sum(node => if side[node] { sums.total_at(tos, flows, links.size, node) } else { 0 })
}

proof fn the_value_is_what_the_sources_send(roles: [Role], links: [Link], flows: [Int]) {
  require is_flow(roles, links, flows)

  claim value_of(roles, links, flows)
    == range_list(0, links.size)
      .sum(at => if roles[links[at].from] == :source { flows[at] } else { 0 })

  side = roles.map(role => role == :source)
  net_outflow_of_a_side(links, flows, side)
}

pub proof fn a_large_flow_needs_wide_cuts(roles: [Role], links: [Link], flows: [Int]) {
  require is_flow(roles, links, flows), value_of(roles, links, flows) > Int.max_value()

  claim are_within(links, roles.size) and is_too_wide(roles, links)

  prove every side: List<Bool> {
    if is_side(roles, side) { capacity_of(links, side) > Int.max_value() }
  } by {
    only_a_filled_cut_equals_the_flow(roles, links, flows, side)
  }
}

// A flow fills a cut just when no arc that has room leaves its source side.
proof fn no_room_leaves_a_filled_cut(residual: Residual, side: [Bool]) {
  require residual.starts.size == side.size + 1

  claim fills(residual.links, residual.flows(), side) == every at, arc in residual.arcs {
    if arc.room > 0 and side[residual.tail(at)] { side[arc.to] }
  }
}

proof fn a_filled_cut_has_each_reached_node(
  levels: [Int],
  residual: Residual,
  roles: [Role],
  side: [Bool],
) {
  require are_distances(levels, residual, roles),
    is_side(roles, side),
    fills(residual.links, residual.flows(), side)

  claim every node, level in levels {
    if level >= 0 { side[node] }
  }

  // Any node outside the side is too far away to have a level.
  no_room_leaves_a_filled_cut(residual, side)
  floors = side.map(is_inside => if is_inside { 0 } else { roles.size })
  prove every node, level in levels {
    if level >= 0 { side[node] }
  } by {
    no_node_is_below_its_floor(floors, 0, levels, residual, roles, node)
  }
}

spec fn Residual.has_maximum(self, maximum: Maximum, roles: [Role]) -> Bool {
  @has_flow(roles)
    and @value(roles) == maximum.value
    and are_distances(maximum.levels, self, roles)
    and are_exits([], maximum.levels, self)
}

proof fn with_no_exit_the_flow_is_maximum(
  outcome: Outcome,
  levels: [Int],
  residual: Residual,
  roles: [Role],
) {
  require are_distances(levels, residual, roles),
    are_exits([], levels, residual),
    residual.has_flow(roles)
  require outcome.flows == residual.flows(), outcome.value == residual.value(roles)
  require outcome.is_reached == levels.map(level => level >= 0)

  claim outcome.is_right(roles, residual.links)

  no_room_leaves_a_filled_cut(residual, outcome.is_reached)
  only_a_filled_cut_equals_the_flow(roles, residual.links, outcome.flows, outcome.is_reached)
  prove every side: List<Bool> {
    if is_side(roles, side) and capacity_of(residual.links, side) <= outcome.value {
      every node, is_reached in outcome.is_reached {
        if is_reached { side[node] }
      }
    }
  } by {
    only_a_filled_cut_equals_the_flow(roles, residual.links, outcome.flows, side)
    a_filled_cut_has_each_reached_node(levels, residual, roles, side)
  }
}
