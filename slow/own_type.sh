#!/bin/sh
# Proves that an importer can rely on every call, with a record of its own as the node. This can
# take over a minute, so the gate leaves it out. Run it from the package's top after changing a
# claim or a proof.
#
#     sh slow/own_type.sh

sh test/importer.sh "$(cat <<'END'
import you/maxflow {
  Change, Cut, Edge, Flow, Item, Limit, Network, Solution, Solved, Subset, best_subset, is_best,
  is_best_allowed, is_smallest,
}

// No proof in the package is about this type.
data Place { zone: Text, height: F64 }

Place is Ordered

fn choose(sites: [Item<Place>]) -> Subset<Place> {
  claim if succeeds { is_best(sites, result) and is_smallest(sites, result) }
  claim never panics
  claim terminates

  best_subset(sites)
}

fn plan(sites: [Item<Place>], signed: [Place], refused: [Place]) -> Subset<Place> {
  claim if succeeds { is_best_allowed(sites, result, signed, refused) }
  claim if succeeds {
    (every place in signed { result.items.has(place) })
      and every place in result.items { not refused.has(place) }
  }

  claim never panics
  claim terminates

  best_subset(sites, required: signed, ruled_out: refused)
}

fn supply(pipes: [Edge<Place>], wells: [Place], towns: [Place], limits: [Limit<Place>]) -> Int {
  claim never panics
  claim terminates

  network = Network.new(pipes, wells, towns, limits)
  solution = network.solve()
  prove network.stands_for(pipes, wells, towns, limits)
  prove network.is_certified(solution.flow, solution.cut)
  network.check(solution.flow, solution.cut) catch _ { panic("a solution passes its check") }
  solution.flow.value
}

// These only follow from what's inside the package's spec functions.
fn survey(network: Network<Place>, flow: Flow, cut: Cut<Place>) -> Solution<Place> {
  claim if succeeds and network.is_certified(flow, cut) { result.flow.value == flow.value }
  claim if succeeds {
    every at in 1..result.cut.edges.size { result.cut.edges[at - 1] < result.cut.edges[at] }
  }

  claim if succeeds {
    every at in 1..result.source_side.size { result.source_side[at - 1] < result.source_side[at] }
  }

  claim if fails :unbounded(path) { path.size > 0 and every edge in path { edge >= 0 } }
  claim if fails :overflow { not network.is_certified(flow, cut) }

  network.solve()
}

fn what_if(network: Network<Place>, batch: [Change<Place>]) -> Int {
  claim never panics
  claim terminates

  changed = Solved.new(network).after(batch)
  solution = changed.solution
  prove changed.network.is_result_of(network, batch) and changed.network.is_solution(solution)
  changed.network.check(solution.flow, solution.cut) catch _ { panic("it passes its check") }
  solution.flow.value
}

fn main() {
  Console.print("{choose([]).value} {plan([], [], []).value} {supply([], [], [], [])}")
  empty = Network<Place>.new([], [], [])
  solution = survey(empty, Flow { value: 0, amounts: [] }, Cut { edges: [], nodes: [] })
  Console.print("{solution.flow.value} {what_if(empty, [])}")
}
END
)"
