import ./map { league_grid }

test "a mild day peaks at six in the evening" {
  totals = forecast(league_grid, :mild).map(towns => towns.sum())
  expect totals.size == 24 and totals[18] == 1000 and totals.max() == 1000
}

test "the real demand is near the forecast, and never falls by over a fifth" (
  seed: u64,
  yesterday: Outlook,
  today: Outlook,
) {
  var rng = random.new(seed), last = forecast(league_grid, yesterday)[23]
  expected = forecast(league_grid, today)
  actual = draw_actual(expected, last, edit rng)
  expect actual.size == 24 and actual != expected
  for hour, towns in actual {
    for town, mw in towns {
      expect mw * 5 >= last[town] * 4
      is_held_up = (mw - 1) * 5 < last[town] * 4
      expect is_held_up or (mw - expected[hour][town]).abs() * 10 <= expected[hour][town] + 5
    }

    last = towns
  }
}

test "a share of the forecast is rounded to the nearest megawatt, and halves go up" {
  expect scale([[104, 105, 106, 115]], [0, 0, 0, 0], 90) == [[94, 95, 95, 104]]
  expect scale([[104, 105, 106, 115]], [0, 0, 0, 0], 110) == [[114, 116, 117, 127]]
}

test "a share of the forecast is held up by the hour before, even across midnight" {
  expect scale([[50, 100], [50, 50], [50, 100], [50, 100]], [101, 0], 90)
    == [[81, 90], [65, 72], [52, 90], [45, 90]]
}

expect limit_fall(101, 0) == 81
