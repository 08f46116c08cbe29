const most = Int.max_value()

fn link(from: Size, to: Size, capacity: u64) -> Link { Link { from, to, capacity } }

fn mended(roles: [Role], links: [Link], flows: [Int]) -> List<Int>? {
  var work = Work.new()
  mend(roles, links, flows, edit work)
}

test "a valid flow is left as it is, even the part that goes round in a circle" {
  links = [link(0, 1, 9), link(1, 2, 9), link(2, 1, 9), link(2, 3, 9)]
  expect mended([:source, :inner, :inner, :sink], links, [5, 8, 3, 5]) == [5, 8, 3, 5]
}

test "what a narrowed link can't carry is taken back along its path, and no other" {
  links = [link(0, 1, 5), link(1, 2, 2), link(2, 3, 5), link(0, 3, 4)]
  expect mended([:source, :inner, :inner, :sink], links, [5, 5, 5, 4]) == [2, 2, 2, 4]
}

test "a broken circle is emptied, however much it carried" {
  links = [link(0, 1, dinic.unlimited), link(1, 2, dinic.unlimited), link(2, 0, 0)]
  expect mended([:inner, :inner, :inner], links, [most, most, most]) == [0, 0, 0]
}

test "the flow follows the nodes' new roles" {
  links = [link(0, 1, 5), link(1, 2, 5), link(2, 3, 5)]
  expect mended([:source, :sink, :inner, :sink], links, [5, 5, 5]) == [5, 0, 0]
  expect mended([:source, :inner, :source, :sink], links, [5, 5, 5]) == [0, 0, 5]
  expect mended([:inner, :inner, :inner, :sink], links, [5, 5, 5]) == [0, 0, 0]
  expect mended([:sink, :inner, :inner, :source], links, [5, 5, 5]) == [0, 0, 0]
}

test "it gives up if more than the largest Int has to be taken back" {
  count = each(2, 3)
  links = List.filled(count, link(0, 1, dinic.unlimited))
  expect mended([:inner, :inner], links, List.filled(count, most)) is none
}
