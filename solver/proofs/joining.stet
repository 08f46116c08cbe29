// Why right outcomes for the groups make a right outcome for the whole.
part of parts

spec fn link_count(groups: [Group]) -> Int { groups.sum(group => group.links.size) }

// Each inner node so far has a number of its own in its group, and the groups have no other nodes.
spec fn are_numbered(groups: [Group], ids: [Size], numbers: [Size], roles: [Role]) -> Bool {
  numbers.size <= ids.size
    and ids.size == roles.size
    and (every id in ids { id < groups.size })
    and (every id, group in groups {
      group.roles.size == group.nodes.size + 2
        and group.roles[0] == :source
        and group.roles[1] == :sink
        and (every number in 2..group.roles.size { group.roles[number] == :inner })
        and every at, node in group.nodes {
          node < numbers.size
            and roles[node] == :inner
            and ids[node] == id
            and numbers[node] == at + 2
        }
    })
    and every node, number in numbers {
      match roles[node] {
        :source => number == 0
        :sink => number == 1
        :inner =>
          2 <= number < groups[ids[node]].roles.size and groups[ids[node]].nodes[number - 2] == node
      }
    }
}

// Each link so far has a place of its own in its group, and the groups have no other links.
spec fn are_placed(
  groups: [Group],
  ids: [Size],
  numbers: [Size],
  places: [Size],
  roles: [Role],
  links: [Link],
) -> Bool {
  require dinic.are_within(links, roles.size), ids.size == roles.size, numbers.size == roles.size

  places.size <= links.size
    and (every id, group in groups {
      group.links.size == group.positions.size and every place, at in group.positions {
        at < places.size
          and places[at] == place
          and group_id_of(links[at], roles, ids) == id
          and group.links[place].from == numbers[links[at].from]
          and group.links[place].to == numbers[links[at].to]
          and group.links[place].capacity == links[at].capacity
      }
    })
    and every at, place in places {
      id = group_id_of(links[at], roles, ids)
      id < groups.size and place < groups[id].positions.size and groups[id].positions[place] == at
    }
}

spec fn group_id_of(link: Link, roles: [Role], ids: [Size]) -> Size {
  require link.from < roles.size, link.to < roles.size, ids.size == roles.size

  if roles[link.from] == :inner { ids[link.from] } else { ids[link.to] }
}

spec fn Division.divides(self, roles: [Role], links: [Link]) -> Bool {
  dinic.are_within(links, roles.size)
    and @numbers.size == roles.size
    and @places.size == links.size
    and are_numbered(@groups, @ids, @numbers, roles)
    and are_placed(@groups, @ids, @numbers, @places, roles, links)
    and (every group in @groups { group.roles.size <= roles.size })
    and every link in links {
      if roles[link.to] == :inner { group_id_of(link, roles, @ids) == @ids[link.to] }
    }
}

proof fn two_nodes_are_not_inner(roles: [Role]) {
  require roles.has(:source), roles.has(:sink)

  claim roles.count(role => role == :inner) + 2 <= roles.size
}

spec fn are_right(groups: [Group], outcomes: [Outcome]) -> Bool {
  outcomes.size <= groups.size
    and every id, outcome in outcomes { outcome.is_right(groups[id].roles, groups[id].links) }
}

// What the whole network's flows and side come to in this group.
spec fn Group.share_of(self, flows: [Int]) -> [Int] { @positions.map(at => flows.get(at) else 0) }

spec fn Group.side_of(self, side: [Bool]) -> [Bool] {
  range_list(0, @nodes.size + 2)
    .map(number => number == 0 or (number >= 2 and side.get(@nodes[number - 2]) == true))
}

// If the group's share of the flows is a maximum there, the outcome has it.
spec fn Group.keeps(self, flows: [Int], outcome: Outcome) -> Bool {
  @links.size == @positions.size
    and if outcome.value <= dinic.value_of(@roles, @links, @share_of(flows)) {
      outcome.flows == @share_of(flows)
    }
}

// Each link and node has what its group's outcome gives it.
spec fn Division.joins(
  self,
  outcomes: [Outcome],
  flows: [Int],
  side: [Bool],
  roles: [Role],
  links: [Link],
) -> Bool {
  require @divides(roles, links), outcomes.size == @groups.size

  flows.size == links.size
    and side.size == roles.size
    and (every at, flow in flows {
      outcomes[group_id_of(links[at], roles, @ids)].flows.get(@places[at]) == flow
    })
    and every node, is_inside in side {
      outcomes[@ids[node]].is_reached.get(@numbers[node]) == is_inside
    }
}

// The links at an inner node are all in its group, so it balances there just as in the whole.
proof fn a_node_has_the_same_outflow(
  division: Division,
  roles: [Role],
  links: [Link],
  flows: [Int],
  node: Int,
) {
  require division.divides(roles, links), flows.size == links.size
  require 0 <= node < roles.size, roles[node] == :inner, every flow in flows { flow >= 0 }

  spec group = division.groups[division.ids[node]]
  claim dinic.net_outflow(group.links, group.share_of(flows), division.numbers[node])
    == dinic.net_outflow(links, flows, node)

  (number, share) = (division.numbers[node], group.share_of(flows))
  leaving = range_list(0, links.size).map(at => if links[at].from == node { flows[at] } else { 0 })
  entering = range_list(0, links.size).map(at => if links[at].to == node { flows[at] } else { 0 })
  prove every at, link in links {
    if link.from == node or link.to == node { group.positions.has(at) }
  }

  prove every place, at in group.positions {
    (group.links[place].from == number) == (links[at].from == node)
      and (group.links[place].to == number) == (links[at].to == node)
  }

  sums.sum_of_some(group.positions, leaving)
  sums.sum_of_some(group.positions, entering)
  prove sums.total_at(group.links.map(link => link.from), share, share.size, number)
    == group.positions.sum(at => leaving[at])
  prove sums.total_at(group.links.map(link => link.to), share, share.size, number)
    == group.positions.sum(at => entering[at])
  prove sums.total_at(links.map(link => link.from), flows, flows.size, node) == leaving.sum()
}

proof fn a_flow_is_one_in_each_group(
  division: Division,
  roles: [Role],
  links: [Link],
  id: Int,
  flows: [Int],
) {
  require division.divides(roles, links), 0 <= id < division.groups.size
  require dinic.is_flow(roles, links, flows)

  spec group = division.groups[id]
  claim dinic.is_flow(group.roles, group.links, group.share_of(flows))

  prove every number, role in group.roles {
    if role == :inner {
      dinic.net_outflow(group.links, group.share_of(flows), number) == 0
    }
  } by {
    a_node_has_the_same_outflow(division, roles, links, flows, group.nodes[number - 2])
  }
}

proof fn a_start_is_one_in_each_group(
  division: Division,
  roles: [Role],
  links: [Link],
  id: Int,
  flows: [Int],
) {
  require division.divides(roles, links), 0 <= id < division.groups.size
  require dinic.is_flow(roles, links, flows), dinic.has_heights(roles, links, flows)

  spec group = division.groups[id]
  claim dinic.is_flow(group.roles, group.links, group.share_of(flows))
  claim dinic.has_heights(group.roles, group.links, group.share_of(flows))

  a_flow_is_one_in_each_group(division, roles, links, id, flows)
  prove every heights: dinic.Heights {
    if dinic.runs_downhill(roles, links, flows, heights.of_node) {
      dinic.has_heights(group.roles, group.links, group.share_of(flows))
    }
  } by {
    of_node = range_list(0, group.roles.size)
      .map(number => if number < 2 { 0 } else { heights.of_node[group.nodes[number - 2]] })
    dinic.these_are_heights(group.roles, group.links, group.share_of(flows), dinic.Heights {
      of_node,
    })
  }
}

// It takes no more steps for each link, and if it has no cut that fits, the whole has none.
proof fn a_group_is_no_harder(division: Division, roles: [Role], links: [Link], id: Int) {
  require division.divides(roles, links), 0 <= id < division.groups.size
  require roles.size <= Size.max_items()

  spec group = division.groups[id]
  claim dinic.are_within(group.links, group.roles.size)
  claim (group.roles.size + 1) * (group.roles.size + 1) * (group.links.size + 1)
    <= (roles.size + 1) * (roles.size + 1) * (group.links.size + 1)
  claim if dinic.is_too_wide(group.roles, group.links) { dinic.is_too_wide(roles, links) }

  prove every side: List<Bool> {
    if dinic.is_side(roles, side) {
      dinic.is_side(group.roles, group.side_of(side))
        and dinic.capacity_of(group.links, group.side_of(side)) <= dinic.capacity_of(links, side)
    }
  } by {
    widths = links.map(link => if dinic.leaves(link, side) { Int(link.capacity) } else { 0 })
    sums.sum_of_some(group.positions, widths)
  }
}

// A flow that fills a cut fills it in each group, so it's a maximum there too.
proof fn a_filled_cut_is_one_in_each_group(
  division: Division,
  roles: [Role],
  links: [Link],
  id: Int,
  flows: [Int],
  side: [Bool],
) {
  require division.divides(roles, links), 0 <= id < division.groups.size
  require dinic.is_flow(roles, links, flows), dinic.is_side(roles, side)
  require dinic.capacity_of(links, side) <= dinic.value_of(roles, links, flows)

  spec group = division.groups[id]
  claim dinic.is_flow(group.roles, group.links, group.share_of(flows))
  claim dinic.is_side(group.roles, group.side_of(side))
  claim dinic.capacity_of(group.links, group.side_of(side))
    == dinic.value_of(group.roles, group.links, group.share_of(flows))

  dinic.only_a_filled_cut_equals_the_flow(roles, links, flows, side)
  a_flow_is_one_in_each_group(division, roles, links, id, flows)
  dinic.only_a_filled_cut_equals_the_flow(
    group.roles,
    group.links,
    group.share_of(flows),
    group.side_of(side),
  )
}

proof fn a_group_has_its_outcome(
  division: Division,
  roles: [Role],
  links: [Link],
  outcomes: [Outcome],
  flows: [Int],
  side: [Bool],
  id: Int,
) {
  require division.divides(roles, links), 0 <= id < division.groups.size
  require outcomes.size == division.groups.size, are_right(division.groups, outcomes)
  require division.joins(outcomes, flows, side, roles, links)

  claim division.groups[id].share_of(flows) == outcomes[id].flows
  claim division.groups[id].side_of(side) == outcomes[id].is_reached
}

proof fn the_groups_fill_a_cut(
  division: Division,
  roles: [Role],
  links: [Link],
  outcomes: [Outcome],
  flows: [Int],
  side: [Bool],
) {
  require division.divides(roles, links)
  require outcomes.size == division.groups.size, are_right(division.groups, outcomes)
  require division.joins(outcomes, flows, side, roles, links)

  claim dinic.is_flow(roles, links, flows) and dinic.is_side(roles, side)
  claim dinic.fills(links, flows, side)

  prove every node, role in roles {
    if role == :inner { dinic.net_outflow(links, flows, node) == 0 }
  } by {
    a_group_has_its_outcome(division, roles, links, outcomes, flows, side, division.ids[node])
    a_node_has_the_same_outflow(division, roles, links, flows, node)
  }
}

proof fn the_whole_is_right(
  division: Division,
  roles: [Role],
  links: [Link],
  outcomes: [Outcome],
  outcome: Outcome,
) {
  require division.divides(roles, links), roles.size <= Size.max_items()
  require outcomes.size == division.groups.size, are_right(division.groups, outcomes)
  require division.joins(outcomes, outcome.flows, outcome.is_reached, roles, links)
  require outcome.value == dinic.value_of(roles, links, outcome.flows)

  claim outcome.is_right(roles, links)

  (flows, reached) = (outcome.flows, outcome.is_reached)
  the_groups_fill_a_cut(division, roles, links, outcomes, flows, reached)
  dinic.only_a_filled_cut_equals_the_flow(roles, links, flows, reached)
  prove every side: List<Bool> {
    if dinic.is_side(roles, side) and dinic.capacity_of(links, side) <= outcome.value {
      every node, is_reached in reached {
        if is_reached { side[node] }
      }
    }
  } by {
    prove every node, is_reached in reached {
      if is_reached { side[node] }
    } by {
      id = division.ids[node]
      a_group_has_its_outcome(division, roles, links, outcomes, flows, reached, id)
      a_filled_cut_is_one_in_each_group(division, roles, links, id, flows, side)
    }
  }
}

proof fn each_group_keeps_a_maximum(
  division: Division,
  roles: [Role],
  links: [Link],
  outcomes: [Outcome],
  outcome: Outcome,
  start: [Int],
) {
  require division.divides(roles, links)
  require outcomes.size == division.groups.size, are_right(division.groups, outcomes)
  require division.joins(outcomes, outcome.flows, outcome.is_reached, roles, links)
  require every id, each in outcomes { division.groups[id].keeps(start, each) }
  require outcome.is_right(roles, links), dinic.is_flow(roles, links, start)
  require outcome.value <= dinic.value_of(roles, links, start)

  claim outcome.flows == start

  prove every at, link in links { outcome.flows[at] == start[at] } by {
    id = group_id_of(link, roles, division.ids)
    a_group_has_its_outcome(division, roles, links, outcomes, outcome.flows, outcome.is_reached, id)
    a_filled_cut_is_one_in_each_group(division, roles, links, id, start, outcome.is_reached)
  }
}
