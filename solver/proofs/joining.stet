// Why right outcomes for the parts make a right outcome for the whole.
part of parts

spec fn link_count(parts: [Part]) -> Int { parts.sum(part => part.links.size) }

// Each inner node so far has a number of its own in its part, and the parts have no other nodes.
spec fn are_numbered(parts: [Part], homes: [Size], numbers: [Size], roles: [Role]) -> Bool {
  numbers.size <= homes.size
    and homes.size == roles.size
    and (every home in homes { home < parts.size })
    and (every home, part in parts {
      part.roles.size == part.nodes.size + 2
        and part.roles[0] == :source
        and part.roles[1] == :sink
        and (every number in 2..part.roles.size { part.roles[number] == :inner })
        and every at, node in part.nodes {
          node < numbers.size
            and roles[node] == :inner
            and homes[node] == home
            and numbers[node] == at + 2
        }
    })
    and every node, number in numbers {
      match roles[node] {
        :source => number == 0
        :sink => number == 1
        :inner => 2 <= number < parts[homes[node]].roles.size
          and parts[homes[node]].nodes[number - 2] == node
      }
    }
}

// Each link so far has a place of its own in its part, and the parts have no other links.
spec fn are_placed(
  parts: [Part],
  homes: [Size],
  numbers: [Size],
  places: [Size],
  roles: [Role],
  links: [Link],
) -> Bool {
  require dinic.are_within(links, roles.size), homes.size == roles.size, numbers.size == roles.size

  places.size <= links.size
    and (every home, part in parts {
      part.links.size == part.positions.size and every place, at in part.positions {
        at < places.size
          and places[at] == place
          and home_of(links[at], roles, homes) == home
          and part.links[place].from == numbers[links[at].from]
          and part.links[place].to == numbers[links[at].to]
          and part.links[place].capacity == links[at].capacity
      }
    })
    and every at, place in places {
      home = home_of(links[at], roles, homes)
      home < parts.size
        and place < parts[home].positions.size
        and parts[home].positions[place] == at
    }
}

spec fn home_of(link: Link, roles: [Role], homes: [Size]) -> Size {
  require link.from < roles.size, link.to < roles.size, homes.size == roles.size

  if roles[link.from] == :inner { homes[link.from] } else { homes[link.to] }
}

spec fn Division.divides(self, roles: [Role], links: [Link]) -> Bool {
  dinic.are_within(links, roles.size)
    and @numbers.size == roles.size
    and @places.size == links.size
    and are_numbered(@parts, @homes, @numbers, roles)
    and are_placed(@parts, @homes, @numbers, @places, roles, links)
    and (every part in @parts { part.roles.size <= roles.size })
    and every link in links {
      if roles[link.to] == :inner { home_of(link, roles, @homes) == @homes[link.to] }
    }
}

proof fn two_nodes_are_not_inner(roles: [Role]) {
  require roles.has(:source), roles.has(:sink)

  claim roles.count(role => role == :inner) + 2 <= roles.size
}

spec fn are_right(parts: [Part], outcomes: [Outcome]) -> Bool {
  outcomes.size <= parts.size
    and every home, outcome in outcomes { outcome.is_right(parts[home].roles, parts[home].links) }
}

// What the whole network's flows and side come to in this part.
spec fn Part.share_of(self, flows: [Int]) -> [Int] { @positions.map(at => flows.get(at) else 0) }

spec fn Part.side_of(self, side: [Bool]) -> [Bool] {
  range_list(0, @nodes.size + 2)
    .map(number => number == 0 or (number >= 2 and side.get(@nodes[number - 2]) == true))
}

// If the part's share of the flows is a maximum there, the outcome has it.
spec fn Part.keeps(self, flows: [Int], outcome: Outcome) -> Bool {
  @links.size == @positions.size
    and if outcome.value <= dinic.value_of(@roles, @links, @share_of(flows)) {
      outcome.flows == @share_of(flows)
    }
}

// Each link and node has what its part's outcome gives it.
spec fn Division.joins(
  self,
  outcomes: [Outcome],
  flows: [Int],
  side: [Bool],
  roles: [Role],
  links: [Link],
) -> Bool {
  require @divides(roles, links), outcomes.size == @parts.size

  flows.size == links.size
    and side.size == roles.size
    and (every at, flow in flows {
      outcomes[home_of(links[at], roles, @homes)].flows.get(@places[at]) == flow
    })
    and every node, is_inside in side {
      outcomes[@homes[node]].is_reached.get(@numbers[node]) == is_inside
    }
}

// The links at an inner node are all in its part, so it balances there just as in the whole.
proof fn a_node_has_the_same_outflow(
  division: Division,
  roles: [Role],
  links: [Link],
  flows: [Int],
  node: Int,
) {
  require division.divides(roles, links), flows.size == links.size
  require 0 <= node < roles.size, roles[node] == :inner, every flow in flows { flow >= 0 }

  spec part = division.parts[division.homes[node]]
  claim dinic.net_outflow(part.links, part.share_of(flows), division.numbers[node])
    == dinic.net_outflow(links, flows, node)

  (number, share) = (division.numbers[node], part.share_of(flows))
  leaving = range_list(0, links.size).map(at => if links[at].from == node { flows[at] } else { 0 })
  entering = range_list(0, links.size).map(at => if links[at].to == node { flows[at] } else { 0 })
  prove every at, link in links {
    if link.from == node or link.to == node { part.positions.has(at) }
  }

  prove every place, at in part.positions {
    (part.links[place].from == number) == (links[at].from == node)
      and (part.links[place].to == number) == (links[at].to == node)
  }

  sums.sum_of_some(part.positions, leaving)
  sums.sum_of_some(part.positions, entering)
  prove sums.total_at(part.links.map(link => link.from), share, share.size, number)
    == part.positions.sum(at => leaving[at])
  prove sums.total_at(part.links.map(link => link.to), share, share.size, number)
    == part.positions.sum(at => entering[at])
  prove sums.total_at(links.map(link => link.from), flows, flows.size, node) == leaving.sum()
}

proof fn a_flow_is_one_in_each_part(
  division: Division,
  roles: [Role],
  links: [Link],
  home: Int,
  flows: [Int],
) {
  require division.divides(roles, links), 0 <= home < division.parts.size
  require dinic.is_flow(roles, links, flows)

  spec part = division.parts[home]
  claim dinic.is_flow(part.roles, part.links, part.share_of(flows))

  prove every number, role in part.roles {
    if role == :inner {
      dinic.net_outflow(part.links, part.share_of(flows), number) == 0
    }
  } by {
    a_node_has_the_same_outflow(division, roles, links, flows, part.nodes[number - 2])
  }
}

proof fn a_start_is_one_in_each_part(
  division: Division,
  roles: [Role],
  links: [Link],
  home: Int,
  flows: [Int],
) {
  require division.divides(roles, links), 0 <= home < division.parts.size
  require dinic.is_flow(roles, links, flows), dinic.has_heights(roles, links, flows)

  spec part = division.parts[home]
  claim dinic.is_flow(part.roles, part.links, part.share_of(flows))
  claim dinic.has_heights(part.roles, part.links, part.share_of(flows))

  a_flow_is_one_in_each_part(division, roles, links, home, flows)
  prove every heights: dinic.Heights {
    if dinic.runs_downhill(roles, links, flows, heights.of_node) {
      dinic.has_heights(part.roles, part.links, part.share_of(flows))
    }
  } by {
    of_node = range_list(0, part.roles.size)
      .map(number => if number < 2 { 0 } else { heights.of_node[part.nodes[number - 2]] })
    dinic.these_are_heights(part.roles, part.links, part.share_of(flows), dinic.Heights { of_node })
  }
}

// It takes no more steps for each link, and if it has no cut that fits, the whole has none.
proof fn a_part_is_no_harder(division: Division, roles: [Role], links: [Link], home: Int) {
  require division.divides(roles, links), 0 <= home < division.parts.size
  require roles.size <= Size.max_items()

  spec part = division.parts[home]
  claim dinic.are_within(part.links, part.roles.size)
  claim (part.roles.size + 1) * (part.roles.size + 1) * (part.links.size + 1)
    <= (roles.size + 1) * (roles.size + 1) * (part.links.size + 1)
  claim if dinic.is_too_wide(part.roles, part.links) { dinic.is_too_wide(roles, links) }

  prove every side: List<Bool> {
    if dinic.is_side(roles, side) {
      dinic.is_side(part.roles, part.side_of(side))
        and dinic.capacity_of(part.links, part.side_of(side)) <= dinic.capacity_of(links, side)
    }
  } by {
    widths = links.map(link => if dinic.leaves(link, side) { Int(link.capacity) } else { 0 })
    sums.sum_of_some(part.positions, widths)
  }
}

// A flow that fills a cut fills it in each part, so it's a maximum there too.
proof fn a_filled_cut_is_one_in_each_part(
  division: Division,
  roles: [Role],
  links: [Link],
  home: Int,
  flows: [Int],
  side: [Bool],
) {
  require division.divides(roles, links), 0 <= home < division.parts.size
  require dinic.is_flow(roles, links, flows), dinic.is_side(roles, side)
  require dinic.capacity_of(links, side) <= dinic.value_of(roles, links, flows)

  spec part = division.parts[home]
  claim dinic.is_flow(part.roles, part.links, part.share_of(flows))
  claim dinic.is_side(part.roles, part.side_of(side))
  claim dinic.capacity_of(part.links, part.side_of(side))
    == dinic.value_of(part.roles, part.links, part.share_of(flows))

  dinic.only_a_filled_cut_equals_the_flow(roles, links, flows, side)
  a_flow_is_one_in_each_part(division, roles, links, home, flows)
  dinic.only_a_filled_cut_equals_the_flow(
    part.roles,
    part.links,
    part.share_of(flows),
    part.side_of(side),
  )
}

proof fn a_part_has_its_outcome(
  division: Division,
  roles: [Role],
  links: [Link],
  outcomes: [Outcome],
  flows: [Int],
  side: [Bool],
  home: Int,
) {
  require division.divides(roles, links), 0 <= home < division.parts.size
  require outcomes.size == division.parts.size, are_right(division.parts, outcomes)
  require division.joins(outcomes, flows, side, roles, links)

  claim division.parts[home].share_of(flows) == outcomes[home].flows
  claim division.parts[home].side_of(side) == outcomes[home].is_reached
}

proof fn the_parts_fill_a_cut(
  division: Division,
  roles: [Role],
  links: [Link],
  outcomes: [Outcome],
  flows: [Int],
  side: [Bool],
) {
  require division.divides(roles, links)
  require outcomes.size == division.parts.size, are_right(division.parts, outcomes)
  require division.joins(outcomes, flows, side, roles, links)

  claim dinic.is_flow(roles, links, flows) and dinic.is_side(roles, side)
  claim dinic.fills(links, flows, side)

  prove every node, role in roles {
    if role == :inner { dinic.net_outflow(links, flows, node) == 0 }
  } by {
    a_part_has_its_outcome(division, roles, links, outcomes, flows, side, division.homes[node])
    a_node_has_the_same_outflow(division, roles, links, flows, node)
  }
}

proof fn the_whole_is_right(
  division: Division,
  roles: [Role],
  links: [Link],
  outcomes: [Outcome],
  outcome: Outcome,
) {
  require division.divides(roles, links), roles.size <= Size.max_items()
  require outcomes.size == division.parts.size, are_right(division.parts, outcomes)
  require division.joins(outcomes, outcome.flows, outcome.is_reached, roles, links)
  require outcome.value == dinic.value_of(roles, links, outcome.flows)

  claim outcome.is_right(roles, links)

  (flows, reached) = (outcome.flows, outcome.is_reached)
  the_parts_fill_a_cut(division, roles, links, outcomes, flows, reached)
  dinic.only_a_filled_cut_equals_the_flow(roles, links, flows, reached)
  prove every side: List<Bool> {
    if dinic.is_side(roles, side) and dinic.capacity_of(links, side) <= outcome.value {
      every node, is_reached in reached {
        if is_reached { side[node] }
      }
    }
  } by {
    prove every node, is_reached in reached {
      if is_reached { side[node] }
    } by {
      home = division.homes[node]
      a_part_has_its_outcome(division, roles, links, outcomes, flows, reached, home)
      a_filled_cut_is_one_in_each_part(division, roles, links, home, flows, side)
    }
  }
}

proof fn each_part_keeps_a_maximum(
  division: Division,
  roles: [Role],
  links: [Link],
  outcomes: [Outcome],
  outcome: Outcome,
  start: [Int],
) {
  require division.divides(roles, links)
  require outcomes.size == division.parts.size, are_right(division.parts, outcomes)
  require division.joins(outcomes, outcome.flows, outcome.is_reached, roles, links)
  require every home, each in outcomes { division.parts[home].keeps(start, each) }
  require outcome.is_right(roles, links), dinic.is_flow(roles, links, start)
  require outcome.value <= dinic.value_of(roles, links, start)

  claim outcome.flows == start

  prove every at, link in links { outcome.flows[at] == start[at] } by {
    home = home_of(link, roles, division.homes)
    a_part_has_its_outcome(
      division, roles, links, outcomes, outcome.flows, outcome.is_reached, home,
    )
    a_filled_cut_is_one_in_each_part(division, roles, links, home, start, outcome.is_reached)
  }
}
