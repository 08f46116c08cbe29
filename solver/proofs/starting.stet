// Which flows the search can start from, and why no link of one carries more than its value.
part of dinic

// A start has to be a valid flow with no circle. What went round one could take an unlimited link
// past the largest Int, although the value fits.
pub spec fn can_start(roles: [Role], links: [Link], start: [Int]?) -> Bool {
  are_within(links, roles.size)
    and if start is some(flows) {
      is_flow(roles, links, flows) and has_heights(roles, links, flows)
    }
}

// If the start is a maximum, the outcome has it.
pub spec fn Outcome.keeps(self, roles: [Role], links: [Link], start: [Int]?) -> Bool {
  if start is some(flows) and flows.size == links.size and @value <= value_of(roles, links, flows) {
    @flows == flows
  } else {
    true
  }
}

pub spec data Heights { of_node: List<Int> }

// Each link that carries flow between inner nodes leads to a lower one.
pub spec fn runs_downhill(roles: [Role], links: [Link], flows: [Int], heights: [Int]) -> Bool {
  are_within(links, roles.size)
    and flows.size == links.size
    and heights.size == roles.size
    and every at, link in links {
      if flows[at] > 0 and roles[link.from] == :inner and roles[link.to] == :inner {
        heights[link.to] < heights[link.from]
      }
    }
}

// This is a way to say that there's no circle, which is easy to carry over to other links.
pub spec fn has_heights(roles: [Role], links: [Link], flows: [Int]) -> Bool {
  opaque

  any heights: Heights { runs_downhill(roles, links, flows, heights.of_node) }
}

pub proof fn these_are_heights(roles: [Role], links: [Link], flows: [Int], heights: Heights) {
  require runs_downhill(roles, links, flows, heights.of_node)

  claim has_heights(roles, links, flows)
}

proof fn no_link_exceeds_the_value(roles: [Role], links: [Link], flows: [Int]) {
  require is_flow(roles, links, flows), has_heights(roles, links, flows)

  claim every flow in flows { flow <= value_of(roles, links, flows) }

  prove every heights: Heights {
    if runs_downhill(roles, links, flows, heights.of_node) {
      every flow in flows { flow <= value_of(roles, links, flows) }
    }
  } by {
    prove every at, flow in flows { flow <= value_of(roles, links, flows) } by {
      a_downhill_link_is_within_the_value(roles, links, flows, heights.of_node, at)
    }
  }
}

// Nothing enters the sources and the nodes that are as high as the link's start, so all that leaves
// them is part of the value.
proof fn a_downhill_link_is_within_the_value(
  roles: [Role],
  links: [Link],
  flows: [Int],
  heights: [Int],
  at: Int,
) {
  require is_flow(roles, links, flows), runs_downhill(roles, links, flows, heights)
  require 0 <= at < links.size

  claim flows[at] <= value_of(roles, links, flows)

  from = links[at].from
  side = range_list(0, roles.size).map(node => {
    roles[node] == :source
      or (roles[node] == :inner and roles[from] == :inner and heights[node] >= heights[from])
  })

  positions = range_list(0, links.size)
  leaving = positions.map(other => if leaves(links[other], side) { flows[other] } else { 0 })
  net_outflow_of_a_side(links, flows, side)
  prove value_of(roles, links, flows) == range_list(0, side.size)
    .sum(node => if side[node] { net_outflow(links, flows, node) } else { 0 })
  prove leaving.sum()
    == positions.sum(other => if side[links[other].from] { flows[other] } else { 0 })
      - positions.sum(other => if side[links[other].to] { flows[other] } else { 0 })
  prove flows[at] == leaving[at] <= leaving.sum()
}
