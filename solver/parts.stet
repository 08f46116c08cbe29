// Solves a network's parts separately, where parts share nothing but sources and sinks.
//
// Each phase of Dinic's algorithm searches all that it's given. So in one search, a part that needs
// many phases would make a large one that needs few pay for them all. Each search is of a group,
// which is one large part or several small ones, as grouping.stet decides.
part proofs/joining

import ./counting { Work }
import ./dinic { Link, Outcome, Role }
import ./grouping
import ./sums

// One group's nodes and links, numbered afresh. Node 0 stands for all the sources, and node 1 for
// all the sinks.
type Group {
  roles: List<Role> = [:source, :sink],
  links: List<Link> = [],
  // Where each link is in the whole network.
  positions: List<Size> = [],
  // The same for each node from 2 on.
  nodes: ProofOnly<List<Size>>,
}

// Node n is `numbers[n]` in group `ids[n]`. Link l is at `places[l]` in its own group.
type Division { groups: List<Group>, ids: List<Size>, numbers: List<Size>, places: List<Size> }

// Does what `dinic.solve` does.
pub fn solve(roles: [Role], links: [Link], start: [Int]?, edit work: Work) -> Outcome? {
  proved require dinic.can_start(roles, links, start)
  claim if result is some(outcome) {
    outcome.is_right(roles, links) and outcome.keeps(roles, links, start)
  } else {
    dinic.is_too_wide(roles, links)
  }

  claim work.since(old work) <= 100 * (roles.size + 1) * (roles.size + 1) * (links.size + 1)
  claim never panics
  claim terminates

  division = divide(roles, links, edit work) else return dinic.solve(roles, links, start, edit work)
  spec divided = work
  spec per_link = 45 * (roles.size + 1) * (roles.size + 1)
  var outcomes = List<Outcome>()
  for id, group in division.groups {
    invariant outcomes.size == id and are_right(division.groups, outcomes)
    invariant if start is some(flows) {
      every done, outcome in outcomes { division.groups[done].keeps(flows, outcome) }
    }

    invariant work.since(divided) <= per_link * (link_count(division.groups[..id]) + id)

    proof a_group_is_no_harder(division, roles, links, id)
    proof if start is some(flows) {
      a_start_is_one_in_each_group(division, roles, links, id, flows)
    }

    share = start.map(flows => group.positions.map(at => flows[at]))
    outcomes.push(try dinic.solve(group.roles, group.links, share, edit work))
  }

  // Each group's bound counts one more link than it has, which at most doubles the total.
  prove work.since(divided) <= per_link * (2 * links.size + 1)
  outcome = try division.join(outcomes, roles, links)
  proof if start is some(flows) and outcome.value <= dinic.value_of(roles, links, flows) {
    each_group_keeps_a_maximum(division, roles, links, outcomes, outcome, flows)
  }

  outcome
}

// Returns none if the network is best solved whole, because it's one group or can have no flow.
fn divide(roles: [Role], links: [Link], edit work: Work) -> Division? {
  proved require dinic.are_within(links, roles.size)
  claim if result is some(division) {
    division.divides(roles, links)
      and division.groups.size <= links.size + 1
      and link_count(division.groups) == links.size
  }

  claim work.since(old work) <= 2 * (roles.size + 1) * (roles.size + 1) * (links.size + 1)
  claim never panics
  claim terminates

  if not roles.has(:source) or not roles.has(:sink) { return none }
  plan = grouping.group(roles, links, edit work)
  if plan.count == 1 { return none }

  var groups = List.filled(plan.count, Group { nodes: proof_only([]) }), numbers = List<Size>()
  for node, role in roles {
    invariant groups.size == plan.count and numbers.size == node
    invariant are_numbered(groups, plan.ids, numbers, roles)
    invariant every group in groups {
      group.links.is_empty()
        and group.positions.is_empty()
        and group.nodes.size <= roles[..node].count(done => done == :inner)
    }

    match role {
      :source => numbers.push(0)
      :sink => numbers.push(1)
      :inner => {
        edit group = groups[plan.ids[node]]
        numbers.push(group.roles.size)
        group.roles.push(:inner)
        group.nodes = proof_only(group.nodes + [node])
      }
    }
  }

  proof two_nodes_are_not_inner(roles)
  var places = List<Size>()
  for at, link in links {
    invariant groups.size == plan.count and places.size == at and link_count(groups) == at
    invariant are_numbered(groups, plan.ids, numbers, roles)
    invariant every group in groups { group.roles.size <= roles.size }
    invariant are_placed(groups, plan.ids, numbers, places, roles, links)

    edit group = groups[plan.ids[grouping.deciding_end(link, roles)]]
    places.push(group.links.size)
    group.links.push(Link { ..link, from: numbers[link.from], to: numbers[link.to] })
    group.positions.push(at)
  }

  Division { groups, ids: plan.ids, numbers, places }
}

// Puts the groups' outcomes together, or returns none if their total doesn't fit in an Int.
fn Division.join(self, outcomes: [Outcome], roles: [Role], links: [Link]) -> Outcome? {
  proved require @divides(roles, links), outcomes.size == @groups.size, are_right(@groups, outcomes)
  claim if result is some(outcome) {
    outcome.is_right(roles, links)
      and @joins(outcomes, outcome.flows, outcome.is_reached, roles, links)
  } else {
    dinic.is_too_wide(roles, links)
  }

  claim never panics

  flows = List.filled_by(links.size, at => {
    outcomes[@ids[grouping.deciding_end(links[at], roles)]].flows[@places[at]]
  })

  is_reached = List.filled_by(roles.size, node => outcomes[@ids[node]].is_reached[@numbers[node]])
  proof the_groups_fill_a_cut(self, roles, links, outcomes, flows, is_reached)
  proof if dinic.value_of(roles, links, flows) > Int.max_value() {
    dinic.a_large_flow_needs_wide_cuts(roles, links, flows)
  }

  value = try dinic.sent_by_sources(roles, links, flows)
  outcome = Outcome { value, flows, is_reached }
  proof the_whole_is_right(self, roles, links, outcomes, outcome)
  outcome
}
