const sources = [
  Source { town: 0, price: 10, floor: 0, ceiling: 100 },
  Source { town: 0, price: 20, floor: 0, ceiling: 100 },
  Source { town: 0, price: 30, floor: 40, ceiling: 100 },
]

test "cheap power is taken first, after what can't be turned down" {
  expect schedule(sources, 40) == some([0, 0, 40])
  expect schedule(sources, 170) == some([100, 30, 40])
  expect schedule(sources, 300) == some([100, 100, 100])
}

test "there's no schedule for a demand that's out of reach" {
  expect schedule(sources, each(39, 301)) is none
}
