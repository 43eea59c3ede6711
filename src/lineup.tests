import random

test "a lineup keeps the order that a list does" (seed: u32) {
  var rng = random.new(seed), lineup = Lineup(), list = List<Slot>()
  for _ in 0..300 {
    at = rng.below(list.size + 1)
    if at < list.size and rng.below(3) == 0 {
      lineup.remove(list.remove(at))
      continue
    }

    before = lineup.last_where(slot => list[..at].has(slot))
    expect before == if at == 0 { ends } else { list[at - 1] }
    new = lineup.add_after(before)
    expect new != ends and not list.has(new)
    list.insert(at, new)
  }

  var previous = ends
  for slot in list + [ends] {
    expect lineup.next(previous) == slot and lineup.previous(slot) == previous
    previous = slot
  }
}

test "a place among 100,000 slots is found in a few dozen steps" {
  var lineup = Lineup(), last = ends, steps = 0
  for _ in 0..100_000 { last = lineup.add_after(last) }
  for wanted in 0..100_000 by 1000 {
    found = lineup.last_where(slot => {
      steps += 1
      slot <= wanted
    })

    expect found == wanted
  }

  expect steps < 100 * 50
}
