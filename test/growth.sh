#!/bin/sh
# Fails if a call's work grows faster than it should, when a problem of tests/growth.tests is made 8
# times as large, or when unrelated problems are put in one call. Stet counts the work, so the
# numbers don't depend on the machine or its load.

status=0

# measure TITLE MOST SETUP CALL, where MOST is the factor by which the call's work may grow.
measure() {
  printf 'n = each(250, 2000); %s; n\n  _ = %s; true\n' "$3" "$4" |
    stet eval tests/growth.tests --cost | awk -v title="$1" -v most="$2" '
    { lines = lines $0 "\n" }
    /=> true \(all 2 cases\)/ { is_done = 1 }
    $1 == "cost" { work[$3] = $4 - work[$3] }  # The second count includes the setup.
    END {
      if (!is_done || work["250:"] <= 0 || work["2000:"] <= 0) {
        printf "%s: not measured\n%s", title, lines
        exit 1
      }

      growth = work["2000:"] / work["250:"]
      printf "%s: %.1f times the work, and %s is allowed\n", title, growth, most
      exit growth > most
    }' || status=1
}

# combine TITLE PARTS CALL, where CALL is made on each of the PARTS in turn, and then on all of them
# in one list. That may take twice the work.
combine() {
  printf 'parts = %s; whole = parts.flat_map(part => part); how = each(0..3); true
    _ = (if how == 1 { parts } else if how == 2 { [whole] } else { [] }).map(part => %s); true\n' \
    "$2" "$3" | stet eval tests/growth.tests --cost | awk -v title="$1" '
    { lines = lines $0 "\n" }
    /=> true \(all 3 cases\)/ { done++ }
    $1 == "cost" { work[$3] = $4 }
    END {
      if (done != 2 || work["1:"] <= work["0:"]) {
        printf "%s: not measured\n%s", title, lines
        exit 1
      }

      factor = (work["2:"] - work["0:"]) / (work["1:"] - work["0:"])
      printf "%s: %.1f times the work of separate calls, and 2 is allowed\n", title, factor
      exit factor > 2
    }' || status=1
}

same=1.1
linear=9
sorting=13
quadratic=70

for shape in tapering_pipeline hub maze; do
  measure "making a $shape" $sorting "_ = n" "$shape(n)"
  measure "solving a $shape" $linear "network = $shape(n)" "network.solve()"
  measure "checking a $shape" $linear "network = $shape(n); answer = network.solve()" \
    "network.check(answer.flow, answer.cut)"
done

measure "checking a shuffled cut" $sorting \
  "network = hub(n); answer = network.solve(); cut = shuffled(answer.cut)" \
  "network.check(answer.flow, cut)"
measure "finding an unbounded path" $linear "network = even_pipeline(n, unlimited)" \
  "network.solve().flow.value catch :unbounded(edges) { edges.size }"
for seed in 1 2 3; do
  measure "finding flood $seed" $linear \
    "network = Network.new(flooded(n, $seed), [source], [sink])" \
    "network.solve().flow.value catch :unbounded(edges) { edges.size }"
  measure "finding flood $seed in a batch" $sorting \
    "solved = Solved.new(Network.new(flooded(n, $seed), [], [sink])); batch = opening()" \
    "solved.after(batch).solution.flow.value catch :unbounded(edges) { edges.size }"
done

measure "solving with larger capacities" $same "network = seesaw(n)" "network.solve()"
measure "a long batch" $sorting "solved = Solved.new(tapering_pipeline(n)); batch = bypass(n)" \
  "solved.after(batch)"
measure "a batch with larger capacities" $same "solved = Solved.new(seesaw(n))" \
  "solved.after([:set_capacity(4, 0)])"
measure "a batch after many others" $same "solved = wandering(n)" \
  "solved.after([:set_capacity(4, 0)])"
for seed in 1 2 3 4 5 6; do
  measure "stopping the flow in trunk $seed" $sorting \
    "solved = Solved.new(trunk(n, $seed)); batches = stoppages(n, solved)" \
    "batches.map(batch => solved.after(batch).solution.flow.value)"
done

measure "narrowing a pipeline" $sorting \
  "solved = Solved.new(even_pipeline(n, 100 * n)); batches = narrowings(n)" \
  "batches.map(batch => solved.after(batch).solution.flow.value)"
measure "narrowing a street" $sorting "solved = solved_street(n); batch = measurements(n)" \
  "solved.after(batch)"
measure "choosing from a star" $sorting "items = star(n)" "best_subset(items)"
measure "choosing from a staircase" $quadratic "items = staircase(n)" "best_subset(items)"
measure "choosing with long lists" $sorting \
  "items = staircase(n); required = jumble(n / 2, n); ruled_out = jumble(0, n / 2)" \
  "best_subset(items, required, ruled_out)"
measure "settling a staircase from its middle" $sorting "items = staircase(n)" \
  "best_subset(items, [n / 2], [n / 2 - 1])"
measure "finding two items that clash" $sorting "items = staircase(n); required = jumble(0, n)" \
  "best_subset(items, required, [n]).value catch :needs_ruled_out(_, need) { need }"

for seed in 1 2 3 4; do
  combine "solving districts $seed" "districts(200, $seed)" "supply(part)"
  combine "changing districts $seed" "districts(200, $seed)" "supply_later(part)"
  combine "choosing projects $seed" "projects(200, $seed)" "best_subset(part).value"
done

exit $status
