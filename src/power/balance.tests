import ./grid { Grid }
import ./samples { generator_at, tight_triangle, triangle }

// The whole of a triangle, with all of its demand in town c.
fn area(demand: Megawatts, grid: Grid = triangle(100)) -> Area {
  Area { loads: [Load { town: 2, demand }], network: Network(grid, []) }
}

// A generator that can change by 60 MW an hour.
fn unit(town: Size, output: Megawatts, offer: Price?) -> Unit {
  Unit {
    generator: generator_at("abc"[town..town + 1], ramp: 60),
    town,
    before: :warm(output),
    offer,
  }
}

fn Balance.outcomes(self) -> List<(Status, Int)> {
  @runs.map(run => (run.unit.status(), Int(run.output)))
}

test "cheap power replaces dear power only as fast as both can ramp" {
  expect area(200).balance([unit(2, 0, 10), unit(2, 200, 90)]).outcomes()
    == [(:running, 60), (:running, 140)]
}

test "demand that outruns the generators goes unserved" {
  balance = area(200).balance([unit(2, 100, 10)])
  expect balance.outcomes() == [(:running, 160)]
  expect balance.supplies[0] == Supply { town: 2, demand: 200, unserved: 40 }
}

test "a generator outside its plan ramps down, even in a shortage" {
  expect area(200).balance([unit(2, 200, none)]).outcomes() == [(:stopping, 140)]
}

test "a broken generator stops at once, and goes cold" {
  balance = area(200).balance([Unit { ..unit(2, 200, 10), fault: :broken }])
  expect balance.outcomes() == [(:broken, 0)]
  expect balance.runs[0].after() == :cold
}

test "if there's too little demand for two generators, the dearer one trips" {
  expect area(150).balance([unit(2, 200, 10), unit(2, 200, 90)]).outcomes()
    == [(:running, 150), (:tripped, 0)]
}

test "only the generator that overloads a line trips, however cheap it is" {
  expect area(400).balance([unit(0, 300, 10), unit(2, 200, 90)]).outcomes()
    == [(:tripped, 0), (:running, 260)]
}

// Alone, a's floor of 240 MW would put 80 MW on a-b.
test "a generator doesn't trip if a dearer one that stays on makes room for it" {
  place = area(400, tight_triangle())
  expect place.balance([unit(0, 300, 10), unit(1, 180, 20), unit(1, 300, 30)]).outcomes()
    == [(:running, 275), (:running, 125), (:tripped, 0)]
}

// b has to ease, for the sake of a-b. What c does makes no difference to that.
test "a generator stops as planned, though another has to ease" {
  place = area(600, tight_triangle())
  expect place.balance([unit(0, 300, 10), unit(1, 120, none), unit(2, 50, none)]).outcomes()
    == [(:running, 246), (:easing, 96), (:off, 0)]
}

test "a generator stops as planned, though another trips" {
  expect area(240).balance([unit(0, 300, 10), unit(2, 50, none), unit(2, 200, 90)]).outcomes()
    == [(:tripped, 0), (:off, 0), (:running, 240)]
}
