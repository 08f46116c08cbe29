#!/bin/sh
# Adds the package to a new program, and proves claims of that program's own that rest on the
# package's. An importer proves what it relies on again, so a proof can pass here and fail there.
set -e

package=$PWD
folder=$(mktemp -d)
trap 'rm -rf "$folder"' EXIT
stet new "$folder/planner" tool empty >/dev/null
cd "$folder/planner"
stet add "$package" you/maxflow

cat >src/main.stet <<'END'
import you/maxflow { Edge, Item, Limit, Network, Subset, best_subset, is_best, is_smallest }

// No proof in the package is about this type.
data Place { zone: Text, height: F64 }

Place is Ordered

fn profit(projects: [Item<Int>]) -> Int {
  claim never panics

  best_subset(projects).value catch _ { 0 }
}

fn choose(sites: [Item<Place>]) -> Subset<Place> {
  claim if succeeds { is_best(sites, result) and is_smallest(sites, result) }
  claim never panics
  claim terminates

  best_subset(sites)
}

fn supply(pipes: [Edge<Place>], wells: [Place], towns: [Place], limits: [Limit<Place>]) -> Int {
  claim never panics
  claim terminates

  network = Network.new(pipes, wells, towns, limits)
  solution = network.solve()
  prove network.stands_for(pipes, wells, towns, limits)
  prove network.is_certified(solution.flow, solution.cut)
  network.check(solution.flow, solution.cut) catch _ { panic("a solution passes its check") }
  solution.flow.value
}

fn main() { Console.print("{profit([])} {choose([]).value} {supply([], [], [], [])}") }
END

stet prove
