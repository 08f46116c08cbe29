import maxflow { Item, Subset, best_subset }
import random

const most = Int.max_value()

fn item(name: Int, value: Int, needs: [Int] = []) -> Item<Int> { Item { name, value, needs } }

test "two gains together pay for a cost that neither could alone" {
  items: List<Item<Text>> = [
    Item { name: "rocket", value: -10 },
    Item { name: "weather", value: 6, needs: ["rocket"] },
    Item { name: "maps", value: 7, needs: ["rocket"] },
    Item { name: "lander", value: -9, needs: ["rocket"] },
    Item { name: "rocks", value: 8, needs: ["lander"] },
  ]

  expect best_subset(items) == Subset<Text> { value: 3, items: ["maps", "rocket", "weather"] }
}

test "nothing is chosen if nothing pays, or if it only breaks even" {
  expect best_subset<Int>([]).items == []
  expect best_subset([item(1, 4, [2]), item(2, each(-5, -4)), item(3, 0)]).items == []
}

test "items that need each other go together, and an item may need itself" {
  expect best_subset([item(1, 4, [2, 1]), item(2, -3, [1, 1])])
    == Subset { value: 1, items: [1, 2] }
}

test "bad input is refused" {
  expect best_subset([item(1, 4), item(1, 4)]) fails :repeated_item(1)
  expect best_subset([item(1, 4, [2])]) fails :unknown_item(2)
  expect best_subset([Item { name: 0.0 / 0.0, value: 1 }]) fails :unordered_item
}

test "costs may be of any size, and gains have to fit in an Int together" {
  least = Int.min_value()
  expect best_subset([item(1, most, [2, 3]), item(2, least), item(3, least)]).value == 0
  expect best_subset([item(1, most, [2]), item(2, -1)]).value == most - 1
  expect best_subset([item(1, most), item(2, 1)]) fails :overflow
}

fn is_closed(subset: [Item<Int>]) -> Bool {
  subset.all(item => item.needs.all(name => subset.any(other => other.name == name)))
}

test "the subset is the smallest of the best that exhaustive search finds" (seed: u64) {
  var rng = random.new(seed), names = List.filled_by(rng.between(1, 9), at => 7 * at - 20)
  rng.shuffle(edit names)
  items = names.map(name => {
    item(name, rng.between(-6, 6), List.filled_by(rng.below(3), _ => names[rng.below(names.size)]))
  })

  var subsets: List<List<Item<Int>>> = [[]]
  for next in items { subsets.append(subsets.map(subset => subset + [next])) }
  subsets.retain(is_closed)
  best = subsets.min_by(subset => (-subset.sum(item => item.value), subset.size))
    else panic("the empty subset is closed")
  expect best_subset(items)
    == Subset { value: best.sum(item => item.value), items: best.map(item => item.name).sorted() }
}
