// The best subset, when some items are required and some are ruled out.
import maxflow { Item, Subset, best_subset }
import ./helpers { item, least, most }

const town: List<Item<Text>> = [
  Item { name: "bridge", value: -10 },
  Item { name: "folly", value: -1 },
  Item { name: "park", value: 0 },
  Item { name: "market", value: 6, needs: ["bridge"] },
  Item { name: "mill", value: 7, needs: ["bridge"] },
]

fn subset(value: Int, items: [Text]) -> Subset<Text> { Subset { value, items } }

test "empty lists change nothing" {
  expect best_subset(town, required: [], ruled_out: []) == subset(3, ["bridge", "market", "mill"])
}

test "a required cost is chosen, and counts in the value" {
  expect best_subset(town, required: ["folly"]) == subset(2, ["bridge", "folly", "market", "mill"])
}

test "ruling out a gain can leave nothing that pays" {
  expect best_subset(town, ruled_out: ["mill"]) == subset(0, [])
}

test "the value can be negative" {
  expect best_subset(town, required: ["bridge"], ruled_out: ["mill"])
    == subset(-4, ["bridge", "market"])
}

test "a repeated name counts once" {
  expect best_subset(town, required: ["park", "park"], ruled_out: ["folly"])
    == subset(3, ["bridge", "market", "mill", "park"])
}

test "a name that isn't an item is refused, and so is one in both lists" {
  expect best_subset(town, required: ["tower"]) fails :not_an_item("tower")
  expect best_subset(town, ruled_out: ["tower"]) fails :not_an_item("tower")
  expect best_subset(town, required: ["folly", "park"], ruled_out: ["folly"]) fails :in_both_lists(
    "folly"
  )
  expect best_subset<Int>([], ruled_out: [1]) fails :not_an_item(1)
}

test "a tie goes to the smallest subset that has what's required" {
  valley: List<Item<Text>> = [
    Item { name: "dam", value: -5 },
    Item { name: "farm", value: 5, needs: ["dam"] },
    Item { name: "spa", value: 2, needs: ["dam"] },
  ]

  expect best_subset(valley, ruled_out: ["spa"]) == subset(0, [])
  expect best_subset(valley, required: ["dam"], ruled_out: ["spa"]) == subset(0, ["dam", "farm"])
}

test "a required item that needs a ruled-out one is refused" {
  expect best_subset(town, required: ["park", "mill"], ruled_out: [
    "folly", "bridge",
  ]) fails :needs_ruled_out("mill", "bridge")
}

test "a NaN in a list is refused as an item's is, and -0 names the item 0" {
  items = [Item { name: 0.0, value: -1 }]
  expect best_subset(items, required: [5.0, 0.0 / 0.0]) fails :unordered_item
  expect best_subset(items, required: [5.0], ruled_out: [0.0 / 0.0]) fails :unordered_item
  expect best_subset(items, required: [-0.0]).value == -1
  expect best_subset(items, required: [-0.0], ruled_out: [0.0]) fails :in_both_lists(_)
}

test "bad items are refused even if they're ruled out" {
  expect best_subset([item(1, 4), item(1, 4)], ruled_out: [1]) fails :repeated_item(1)
  expect best_subset([item(1, 4, [2])], ruled_out: [each(1, 2)]) fails :unknown_item(2)
  expect best_subset([item(1, most), item(2, 1)], ruled_out: [1, 2]) fails :overflow
  expect best_subset([Item { name: 1.0, value: 1, needs: [0.0 / 0.0] }], ruled_out: [
    1.0,
  ]) fails :unordered_item
}

test "required costs may be of any size, so long as the value fits in an Int" {
  items = [item(1, least), item(2, -most), item(3, most, [1]), item(4, -1)]
  expect best_subset(items, required: [1], ruled_out: [3]) == Subset { value: least, items: [1] }
  expect best_subset(items, required: [1, 2]) == Subset { value: least, items: [1, 2, 3] }
  expect best_subset(items, required: [1, 2, 4]) fails :too_costly
  expect best_subset(items, required: [1, 4], ruled_out: [3]) fails :too_costly
}

test "of several faults, the first in the notes' order is reported" {
  costs = [item(1, least, [2]), item(2, least)]
  items = costs[..] + [item(3, most), item(4, 1)]
  expect best_subset(items, [1, 3], [2, 3, 9]) fails :not_an_item(9)
  expect best_subset(items, [1, 3], [2, 3]) fails :in_both_lists(3)
  expect best_subset(items, [1], [2]) fails :overflow
  expect best_subset(costs, [1], [2]) fails :needs_ruled_out(1, 2)
}

test "a NaN is reported before a repeated item, and that before an unknown one" {
  items = [Item { name: 1.0, value: 1, needs: [2.0] }, Item { name: 1.0, value: 1 }]
  expect best_subset(items, required: [0.0 / 0.0]) fails :unordered_item
  expect best_subset(items, required: [3.0]) fails :repeated_item(name) and name == 1.0
  expect best_subset(items[..1], required: [3.0]) fails :unknown_item(name) and name == 2.0
}
