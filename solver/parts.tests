import random

const most = u64(Int.max_value())

data Problem { roles: List<Role>, links: List<Link> }

// Nodes 0 and 1 are sources, and 2 and 3 are sinks. Any other node is only linked to those, or to a
// node that leaves the same remainder. A fifth of the problems can overflow.
fn random_problem(edit rng: random.Rng) -> Problem {
  (count, is_huge) = (rng.between(2, 8), rng.chance(0.2))
  var roles: List<Role> = [:source, :source, :sink, :sink], links = List<Link>()
  roles.grow_to(4 + 10 * count, :inner)
  for remainder in 0..count {
    for _ in 0..rng.below(90) {
      ends = List.filled_by(2, _ => {
        if rng.chance(0.15) { rng.below(4) } else { 4 + rng.below(10) * count + remainder }
      })

      capacity = if is_huge and rng.chance(0.3) { most / 2 } else { u64(rng.below(9)) }
      links.push(Link { from: ends[0], to: ends[1], capacity })
    }
  }

  rng.shuffle(edit links)
  Problem { roles, links }
}

test "the parts give the value and the side that one search of the whole does" (seed: u64) {
  var rng = random.new(seed), work = Work.new()
  Problem { roles, links } = random_problem(edit rng)
  whole = dinic.solve(roles, links, none, edit work)
  fresh = solve(roles, links, none, edit work)
  expect fresh?.value == whole?.value and fresh?.is_reached == whole?.is_reached

  narrow = links.map(link => Link { ..link, capacity: min(link.capacity, 2) })
  start = dinic.solve(roles, narrow, none, edit work) else panic("it's small")
  again = solve(roles, links, start.flows, edit work)
  expect again?.value == whole?.value and again?.is_reached == whole?.is_reached
  expect solve(roles, narrow, start.flows, edit work) == start
}

test "parts that each fit in an Int can overflow together" {
  roles: List<Role> = [:source, :sink, :inner, :inner]
  var links = List<Link>(), work = Work.new()
  for node in 2..4 {
    links.push(Link { from: 0, to: node, capacity: most })
    links.extend(List.filled(100, Link { from: node, to: 1, capacity: most }))
  }

  expect solve(roles, links, none, edit work) is none
  links[0].capacity = 0
  expect solve(roles, links, none, edit work)?.value == Int.max_value()
}
