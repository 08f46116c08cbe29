// Solves each part of a network by itself, where parts share nothing but sources and sinks.
//
// Each phase of Dinic's algorithm searches all that it's given. So in one search, a part that needs
// many phases would make a large one that needs few pay for them all.
part proofs/joining

import ./counting { Work }
import ./dinic { Link, Outcome, Role }
import ./grouping { Groups }
import ./sums

// One group's nodes and links, numbered afresh. Node 0 stands for all the sources, and node 1 for
// all the sinks.
type Part {
  roles: List<Role> = [:source, :sink],
  links: List<Link> = [],
  // Where each link is in the whole network.
  positions: List<Size> = [],
  // The same for each node from 2 on.
  nodes: ProofOnly<List<Size>>,
}

// Node n is `numbers[n]` in part `homes[n]`. Link l is at `places[l]` in its owner's part.
type Division { parts: List<Part>, homes: List<Size>, numbers: List<Size>, places: List<Size> }

// Does what `dinic.solve` does.
pub fn solve(roles: [Role], links: [Link], start: [Int]?, edit work: Work) -> Outcome? {
  proved require dinic.can_start(roles, links, start)
  claim if result is some(outcome) {
    outcome.is_right(roles, links) and outcome.keeps(roles, links, start)
  } else {
    dinic.is_too_wide(roles, links)
  }

  claim work.since(old work) <= 100 * (roles.size + 1) * (roles.size + 1) * (links.size + 1)
  claim never panics
  claim terminates

  division = divide(roles, links, edit work) else return dinic.solve(roles, links, start, edit work)
  spec divided = work
  spec per_link = 45 * (roles.size + 1) * (roles.size + 1)
  var outcomes = List<Outcome>()
  for home, part in division.parts {
    invariant outcomes.size == home and are_right(division.parts, outcomes)
    invariant if start is some(flows) {
      every done, outcome in outcomes { division.parts[done].keeps(flows, outcome) }
    }

    invariant work.since(divided) <= per_link * (link_count(division.parts[..home]) + home)

    proof a_part_is_no_harder(division, roles, links, home)
    proof if start is some(flows) {
      a_start_is_one_in_each_part(division, roles, links, home, flows)
    }

    share = start.map(flows => part.positions.map(at => flows[at]))
    outcomes.push(try dinic.solve(part.roles, part.links, share, edit work))
  }

  // Each part's bound counts one more link than it has, which at most doubles the total.
  prove work.since(divided) <= per_link * (2 * links.size + 1)
  outcome = try division.join(outcomes, roles, links)
  proof if start is some(flows) and outcome.value <= dinic.value_of(roles, links, flows) {
    each_part_keeps_a_maximum(division, roles, links, outcomes, outcome, flows)
  }

  outcome
}

// Returns none if the network is best solved whole, because it's one group or can have no flow.
fn divide(roles: [Role], links: [Link], edit work: Work) -> Division? {
  proved require dinic.are_within(links, roles.size)
  claim if result is some(division) {
    division.divides(roles, links)
      and division.parts.size <= links.size + 1
      and link_count(division.parts) == links.size
  }

  claim work.since(old work) <= 2 * (roles.size + 1) * (roles.size + 1) * (links.size + 1)
  claim never panics
  claim terminates

  if not roles.has(:source) or not roles.has(:sink) { return none }
  groups = grouping.group(roles, links, edit work)
  if groups.count == 1 { return none }

  var parts = List.filled(groups.count, Part { nodes: proof_only([]) }), numbers = List<Size>()
  for node, role in roles {
    invariant parts.size == groups.count and numbers.size == node
    invariant are_numbered(parts, groups.homes, numbers, roles)
    invariant every part in parts {
      part.links.is_empty()
        and part.positions.is_empty()
        and part.nodes.size <= roles[..node].count(done => done == :inner)
    }

    match role {
      :source => numbers.push(0)
      :sink => numbers.push(1)
      :inner => {
        edit part = parts[groups.homes[node]]
        numbers.push(part.roles.size)
        part.roles.push(:inner)
        part.nodes = proof_only(part.nodes + [node])
      }
    }
  }

  proof two_nodes_are_not_inner(roles)
  var places = List<Size>()
  for at, link in links {
    invariant parts.size == groups.count and places.size == at and link_count(parts) == at
    invariant are_numbered(parts, groups.homes, numbers, roles)
    invariant every part in parts { part.roles.size <= roles.size }
    invariant are_placed(parts, groups.homes, numbers, places, roles, links)

    edit part = parts[groups.homes[grouping.owner_of(link, roles)]]
    places.push(part.links.size)
    part.links.push(Link { ..link, from: numbers[link.from], to: numbers[link.to] })
    part.positions.push(at)
  }

  Division { parts, homes: groups.homes, numbers, places }
}

// Puts the parts' outcomes together, or returns none if their total doesn't fit in an Int.
fn Division.join(self, outcomes: [Outcome], roles: [Role], links: [Link]) -> Outcome? {
  proved require @divides(roles, links), outcomes.size == @parts.size, are_right(@parts, outcomes)
  claim if result is some(outcome) {
    outcome.is_right(roles, links)
      and @joins(outcomes, outcome.flows, outcome.is_reached, roles, links)
  } else {
    dinic.is_too_wide(roles, links)
  }

  claim never panics

  flows = List.filled_by(links.size, at => {
    outcomes[@homes[grouping.owner_of(links[at], roles)]].flows[@places[at]]
  })

  is_reached = List.filled_by(roles.size, node => outcomes[@homes[node]].is_reached[@numbers[node]])
  proof the_parts_fill_a_cut(self, roles, links, outcomes, flows, is_reached)
  proof if dinic.value_of(roles, links, flows) > Int.max_value() {
    dinic.a_large_flow_needs_wide_cuts(roles, links, flows)
  }

  value = try dinic.sent_by_sources(roles, links, flows)
  outcome = Outcome { value, flows, is_reached }
  proof the_whole_is_right(self, roles, links, outcomes, outcome)
  outcome
}
