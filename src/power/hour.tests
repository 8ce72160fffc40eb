import random { Rng }
import ./grid { Line, Town }
import ./map { league_grid }
import ./samples { generator_at, random_grid, tight_triangle, triangle }

// A slow generator in town a, and a quick one in town c, where all the demand is.
const slow_and_quick = triangle(100, [generator_at("a", ramp: 60), generator_at("c")])

fn running_at(from_a: Megawatts, from_c: Megawatts, lines_out: [Size] = []) -> GridState {
  GridState {
    machines: [:warm(from_a), :warm(from_c)],
    demand: [0, 0, 300],
    lines_out,
    relief: [0, 0],
  }
}

fn conditions(take broken: List<Text> = []) -> Conditions {
  Conditions { demand: [0, 0, 300], offers: [10, 90], broken, reverses_ties: false }
}

// The state after an hour, but for its relief, which has a test of its own.
fn next(before: GridState, given: Conditions) -> GridState {
  GridState { ..run(slow_and_quick, before, given).state_after(slow_and_quick), relief: [0, 0] }
}

test "an hour hands on how much each generator made for the sake of the lines" {
  expect run(slow_and_quick, running_at(120, 180), conditions()).state_after(slow_and_quick).relief
    == [0, 30]
}

// A state as the first release saved it.
data WithoutRelief { machines: List<Machine>, demand: List<Megawatts>, lines_out: List<Size> }
WithoutRelief is Bytes

// Like the store, this records the version of what it holds.
data Saved<T> { state: T }
Saved<T: Bytes<For>> is Bytes { is_saved = true }

fn reopened<T: Bytes<bytes.Anywhere>>(take state: T) -> GridState? {
  bytes.try_decode<Saved<GridState>>(bytes.encode(Saved { state }))?.state
}

test "a state that an earlier release saved opens with its relief, or else with none" {
  state = running_at(120, 180, lines_out: [1])
  GridState { machines, demand, lines_out, .. } = state
  expect reopened(WithoutRelief { machines, demand, lines_out }) == state
  expect reopened(GridStateV1 { machines, demand, lines_out, relief: [] }) == state
  expect reopened(GridStateV1 { machines, demand, lines_out, relief: [0, 30] })
    == GridState { ..state, relief: [0, 30] }
}

test "cheap power is used up to a line's limit" {
  expect next(running_at(120, 180), conditions()) == running_at(150, 150)
}

test "losing the tight line lets more power go round" {
  expect next(running_at(150, 150), conditions(["a-c"])) == running_at(210, 90, lines_out: [1])
}

test "others make up for a broken generator" {
  expect next(running_at(150, 150), conditions(["a"])).machines == [:cold, :warm(300)]
}

test "a generator that's cut off from all demand trips, unless it can stop in time" {
  expect next(running_at(61, 239), conditions(["a-b", "a-c"])).machines == [:cold, :warm(300)]
  expect next(running_at(60, 240), conditions(["a-b", "a-c"])).machines == [:warm(0), :warm(300)]
}

test "a repaired line stays out until it can return without tripping a generator" {
  expect next(running_at(211, 89, lines_out: [1]), conditions())
    == running_at(271, 29, lines_out: [1])
  expect next(running_at(210, 90, lines_out: [1]), conditions()) == running_at(150, 150)
}

// Adds a town d, which only the line c-d reaches.
fn with_spur() -> Grid {
  var grid = copy slow_and_quick
  grid.towns.push(Town { name: "d", peak_demand: 50 })
  grid.lines.push(Line { name: "c-d", from: "c", to: "d", susceptance: 1, limit: 100 })
  grid
}

test "a repaired line doesn't wait for another that has to" {
  before = running_at(211, 89, lines_out: [1, 3])
  done = run(with_spur(), before, Conditions { ..conditions(), demand: [0, 0, 300, 50] })
  expect done.supply_of(3).unserved == 0 and done.lines_out == [1]
}

// Town d has the cheapest generator, which trips unless the line c-d is in.
fn with_stranded_generator() -> (Grid, GridState, Conditions) {
  var spur = with_spur(), before = running_at(211, 89, lines_out: [1, 3])
  spur.stations.push("d")
  spur.generators.push(generator_at("d", ramp: 60))
  before.machines.push(:warm(120))
  before.relief.push(0)
  (spur, before, Conditions { ..conditions(), demand: [0, 0, 300, 50], offers: [10, 90, 5] })
}

test "a line that would trip a generator doesn't return with one that saves a cheaper one" {
  (spur, before, given) = with_stranded_generator()
  done = run(spur, before, given)
  expect done.lines_out == [1] and done.trips() == 0
}

test "two lines that would each trip a generator return together" {
  (spur, before, given) = with_stranded_generator()
  var doubled = spur
  doubled.lines.push(Line { ..doubled.lines[1], name: "a-c again" })
  done =
    run(doubled, GridState { ..before, lines_out: [1, 4] }, Conditions { ..given, broken: ["c-d"] })
  expect done.lines_out == [3] and trips_in(done, doubled) == [true, false, false]
}

test "equal offers can be taken in either order" {
  tied = Conditions { ..conditions(), offers: [10, 10] }
  expect next(running_at(60, 240), tied) == running_at(120, 180)
  expect next(running_at(60, 240), Conditions { ..tied, reverses_ties: true }) == running_at(0, 300)
}

// Alone, a's floor of 240 MW would put 80 MW on a-b.
test "a generator is stopped slowly if its leaving would overload a line" {
  tight = tight_triangle([generator_at("a", ramp: 60), generator_at("b")])
  var state = GridState { ..running_at(300, 300), demand: [0, 0, 600] }
  b_has_ended = Conditions { ..conditions(), demand: [0, 0, 600], offers: [10, none] }
  outputs = List.filled_by(8, _ => {
    state = run(tight, state, b_has_ended).state_after(tight)
    (Int(state.machines[0].output()), Int(state.machines[1].output()))
  })

  expect outputs
    == [(300, 240), (300, 192), (300, 153), (272, 122), (247, 97), (227, 77), (211, 61), (198, 48)]
  expect run(tight, state, b_has_ended).state_after(tight).machines == [:warm(150), :cold]
}

test "if either of two generators could ease, the dearer one stops" {
  in_b = generator_at("b", ramp: 60)
  tight = tight_triangle([
    generator_at("a", ramp: 60),
    Generator { ..in_b, name: "cheap", fuel_cost: 20 },
    Generator { ..in_b, name: "dear", fuel_cost: 30 },
  ])
  before = GridState { ..GridState.cold(tight), machines: [:warm(300), :warm(100), :warm(100)] }
  b_has_ended = Conditions { ..conditions(), demand: [0, 0, 600], offers: [10, none, none] }

  done = run(tight, before, b_has_ended)
  expect tight.generators.map(it => (done.run_of(it).unit.status(), Int(done.run_of(it).output)))
    == [(:running, 270), (:easing, 80), (:stopping, 40)]
  expect done.supply_of(2).unserved == 210
}

// Whether each generator tripped, cheapest first. So the lesser of two such lists is the one that
// keeps the first generator on which they differ.
fn trips_in(done: Hour, grid: Grid) -> List<Bool> {
  Conditions { offers, reverses_ties, .. } = done.conditions
  List
    .filled_by(offers.size, i => i)
    .sorted_by(
      i => (offers[i] else grid.generators[i].fuel_cost, if reverses_ties { -i } else { i })
    )
    .map(i => done.run_of(grid.generators[i]).unit.status() is :tripped)
}

// The same, had just those lines been out.
fn trips_without(lines: [Size], grid: Grid, before: GridState, given: Conditions) -> List<Bool> {
  trips_in(run_without(grid, before, lines, merit_order(grid, before, given), given), grid)
}

// The league's grid, with each line either very weak or very strong. A weak one that returns can
// draw more power than it can carry, which the real lines hardly ever do.
fn uneven_grid(edit rng: Rng) -> Grid {
  var grid = copy league_grid
  for edit line in grid.lines {
    line.limit = if rng.chance(0.4) { 50 } else { 1000 }
  }

  grid
}

// A drawn day hardly ever has a line that waits, so here half of the lines change every six hours.
test "a repaired line waits, or trips a generator, only to keep a cheaper one on" (seed: u64) {
  var rng = random.new(seed)
  for grid in [random_grid(edit rng), league_grid, uneven_grid(edit rng)] {
    var state = GridState.cold(grid)
    for _ in 0..20 {
      broken = List.filled_by(grid.lines.size, line => Size(line)).filter(_ => rng.chance(0.4))
      given = Conditions {
        demand: grid.towns.map(it => it.peak_demand),
        offers: grid.generators.map(_ => some(Price(rng.below(25) * 5))),
        broken: grid.line_names(broken),
        reverses_ties: rng.chance(0.5),
      }

      for _ in 0..6 {
        done = run(grid, state, given)
        trips = trips_in(done, grid)
        expect not trips.has(true)
          or trips <= trips_without(broken + state.lines_out, grid, state, given)
        for waiting in done.lines_out.filter(line => not broken.has(line)) {
          others = done.lines_out.filter(line => line != waiting)
          expect trips < trips_without(others, grid, state, given)
          expect trips < trips_without(broken, grid, state, given)
        }

        state = done.state_after(grid)
      }
    }
  }
}
