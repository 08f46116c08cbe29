#!/bin/sh
# Adds the package to a new program, and proves claims of that program's own that rest on the
# package's. An importer proves what it relies on again, so a proof can pass here and fail there.
# An argument replaces the program's source.
set -e

program='import you/maxflow { Item, best_subset }

fn profit(projects: [Item<Int>]) -> Int {
  claim never panics

  best_subset(projects).value
}

fn main() { Console.print("{profit([])}") }'

package=$PWD
folder=$(mktemp -d)
trap 'rm -rf "$folder"' EXIT
stet new "$folder/planner" tool empty >/dev/null
cd "$folder/planner"
stet add "$package" you/maxflow
printf '%s\n' "${1:-$program}" >src/main.stet
stet prove
