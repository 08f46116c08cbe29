import maxflow { Item, Subset, best_subset }
import random
import ./helpers { item, least, most }

test "two gains together pay for a cost that neither could alone" {
  items: List<Item<Text>> = [
    Item { name: "rocket", value: -10 },
    Item { name: "weather", value: 6, needs: ["rocket"] },
    Item { name: "maps", value: 7, needs: ["rocket"] },
    Item { name: "lander", value: -9, needs: ["rocket"] },
    Item { name: "rocks", value: 8, needs: ["lander"] },
  ]

  expect best_subset(items) == Subset<Text> { value: 3, items: ["maps", "rocket", "weather"] }
}

test "nothing is chosen if nothing pays, or if it only breaks even" {
  expect best_subset<Int>([]).items == []
  expect best_subset([item(1, 4, [2]), item(2, each(-5, -4)), item(3, 0)]).items == []
}

test "items that need each other go together, and an item may need itself" {
  expect best_subset([item(1, 4, [2, 1]), item(2, -3, [1, 1])])
    == Subset { value: 1, items: [1, 2] }
}

test "bad input is refused" {
  expect best_subset([item(1, 4), item(1, 4)]) fails :repeated_item(1)
  expect best_subset([item(1, 4, [2])]) fails :unknown_item(2)
  expect best_subset([Item { name: 0.0 / 0.0, value: 1 }]) fails :unordered_item
}

test "costs may be of any size, and gains have to fit in an Int together" {
  expect best_subset([item(1, most, [2, 3]), item(2, least), item(3, least)]).value == 0
  expect best_subset([item(1, most, [2]), item(2, -1)]).value == most - 1
  expect best_subset([item(1, most), item(2, 1)]) fails :overflow
}

fn is_closed(subset: [Item<Int>]) -> Bool {
  subset.all(item => item.needs.all(name => subset.any(other => other.name == name)))
}

fn some_of(names: [Int], edit rng: random.Rng) -> List<Int> {
  List.filled_by(rng.below(3), _ => names[rng.below(names.size)])
}

fn random_items(edit rng: random.Rng) -> List<Item<Int>> {
  var names = List.filled_by(rng.between(1, 9), at => 7 * at - 20)
  rng.shuffle(edit names)
  names.map(name => item(name, rng.between(-6, 6), some_of(names, edit rng)))
}

fn closed_subsets(items: [Item<Int>]) -> List<List<Item<Int>>> {
  var subsets: List<List<Item<Int>>> = [[]]
  for next in items { subsets.append(subsets.map(subset => subset + [next])) }
  subsets.retain(is_closed)
  subsets
}

test "the subset is the smallest of the best that exhaustive search finds" (seed: u64) {
  var rng = random.new(seed)
  items = random_items(edit rng)
  best = closed_subsets(items).min_by(subset => (-subset.sum(item => item.value), subset.size))
    else panic("the empty subset is closed")
  expect best_subset(items)
    == Subset { value: best.sum(item => item.value), items: best.map(item => item.name).sorted() }
}

fn has(subset: [Item<Int>], name: Int) -> Bool { subset.any(item => item.name == name) }

fn worth(subset: [Item<Int>]) -> i128 { subset.sum(item => i128(item.value)) }

test "with both lists, the answer or the refusal is that of exhaustive search" (seed: u64) {
  var rng = random.new(seed), items = random_items(edit rng)
  for edit next in items {
    if rng.chance(0.1) { next.value = Int.min_value() + rng.below(4) }
  }

  names = items.map(item => item.name)
  subsets = closed_subsets(items)
  for _ in 0..10 {
    compare(items, subsets, some_of(names, edit rng), some_of(names, edit rng))
  }
}

fn compare(items: [Item<Int>], subsets: [List<Item<Int>>], required: [Int], ruled_out: [Int]) {
  allowed = subsets.filter(subset => {
    required.all(name => has(subset, name)) and not ruled_out.any(name => has(subset, name))
  })

  best = allowed.min_by(subset => (-worth(subset), subset.size))
  found = best_subset(items, required, ruled_out) catch error {
    expect match error {
      :in_both_lists(name) => required.has(name) and ruled_out.has(name)
      :needs_ruled_out(name, need) => required.has(name)
        and ruled_out.has(need)
        and not required.any(other => ruled_out.has(other))
        and subsets.all(subset => has(subset, need) or not has(subset, name))
      :too_costly => best is some(subset) and worth(subset) < Int.min_value()
      else => false
    }

    return
  }

  expected = best else panic("no subset is allowed, but one was returned")
  expect found.value == worth(expected)
  expect found.items == expected.map(item => item.name).sorted()
}
