pub fn new_league() -> League { League("Winter", Person { id: "t", name: "tess" }) }

test "a season ends after its 365th day" {
  var league = new_league()
  league.next_day = 365
  league.check_is_next(365)
  league.check_is_in_season()
  expect not league.is_over()

  league.next_day = 366
  expect league.is_over()
  expect league.check_is_in_season() fails error.Error { status: 409, .. }
  expect league.check_is_next(365) fails error.Error { status: 409, .. }
  expect league.check_is_next(366) fails error.Error { status: 400, .. }
}
