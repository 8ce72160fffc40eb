import ./grid { Megawatts, Price }
import ./hour { Conditions, GridState, Hour }
import ./machine { Machine }
import ./samples { generator_at, random_hours, triangle }

const far_and_near = triangle(100, [generator_at("a", ramp: 100), generator_at("c", ramp: 100)])

// One hour on a triangle, with all the demand in c. The lists have an item for each generator.
data Scene {
  grid: Grid = far_and_near,
  before: List<Megawatts>,
  demand: Megawatts,
  offers: List<Price?> = [10, 90],
  broken: List<Text> = [],
  relief_before: List<Megawatts> = [0, 0],
}

// A scene with a quick generator in each town, from the cheapest in a to the dearest in c.
fn trio(before: [Megawatts], demand: Megawatts) -> Scene {
  grid = triangle(100, ["a", "b", "c"].map(town => generator_at(town)))
  Scene { grid, before, demand, offers: [10, 20, 25], relief_before: [0, 0, 0] }
}

fn Scene.run(self) -> Hour {
  state = GridState {
    ..GridState.cold(@grid),
    machines: @before.map(mw => Machine.warm(mw)),
    relief: @relief_before,
  }

  conditions = Conditions {
    demand: [0, 0, @demand],
    offers: @offers,
    broken: @broken,
    reverses_ties: false,
  }

  hour.run(@grid, state, conditions)
}

fn Scene.outputs(self) -> List<Megawatts> {
  done = @run()
  @grid.generators.map(it => done.run_of(it).output)
}

fn Scene.steps(self, generator: Str) -> List<TurnDown> {
  done = @run()
  island = done.island_of(@grid.town_index(generator))
  rank = island.runs.find_where(it => it.unit.generator.name == generator) else panic("it's there")
  explain(@grid, island, rank)
}

fn Scene.reasons(self, generator: Str) -> List<(Int, Reason)> {
  @steps(generator).map(step => (step.mw, step.reason))
}

test "steady output needs no reason" {
  expect Scene { before: [100, 0], demand: 100 }.reasons(each("a", "c")).is_empty()
}

test "the market turns a generator down" {
  expect Scene { before: [100, 0], demand: 80 }.reasons("a") == [(20, :lower_demand)]
  expect Scene { before: [0, 150], demand: 150 }.reasons("c") == [(100, :cheaper_power)]
}

test "a plan's end turns a generator down" {
  expect Scene { before: [150, 0], demand: 150, offers: [none, 90] }.reasons("a")
    == [(100, :plan_ended)]
}

test "a breakdown stops a generator, or trips it" {
  steady = Scene { before: [150, 0], demand: 150 }
  expect Scene { ..steady, broken: ["a"] }.reasons("a") == [(150, :breakdown)]
  expect Scene { ..steady, broken: ["a-b", "a-c"] }.reasons("a") == [(150, :tripped)]
}

test "a generator that's held back is told which line is full, even as its output rises" {
  expect Scene { before: [120, 0], demand: 200 }.steps("a") == [TurnDown(50, :overload, ["a-c"])]
}

test "a fall in demand keeps its own reason when a line turns the generator down further" {
  expect Scene { before: [200, 0], demand: 195 }.reasons("a")
    == [(5, :lower_demand), (45, :overload)]
}

test "a generator that's relieving a line is told when less of that is needed" {
  scene = Scene { before: [150, 100], demand: 220, relief_before: [0, 100] }
  expect scene.reasons("c") == [(30, :less_relief)]
}

// The schedule gives a 200 MW and c 50, but a's line only has room for 150.
test "a generator that only now starts relieving a line isn't told that less is needed" {
  expect Scene { before: [100, 150], demand: 250 }.reasons("c") == [(50, :cheaper_power)]
}

// The schedule gives b's share to a, which is cheaper. But once b-c breaks, a-c can't even carry
// what a made before, so it's c that takes over.
test "a generator whose share goes to dearer power is told which line is the cause" {
  scene = Scene { ..trio(before: [110, 40, 0], demand: 150), broken: ["b-c"] }
  expect scene.outputs() == [100, 0, 50]
  expect scene.steps("b") == [TurnDown(40, :overload, ["a-c"])]
}

test "a fall of one megawatt in demand only explains one megawatt" {
  scene = Scene { ..trio(before: [110, 40, 0], demand: 149), broken: ["b-c"] }
  expect scene.steps("b") == [TurnDown(1, :lower_demand), TurnDown(39, :overload, ["a-c"])]
}

test "a fall with two causes is shared between them" {
  expect Scene { before: [0, 150], demand: 160 }.reasons("c") == [(90, :cheaper_power)]
  expect Scene { before: [100, 100], demand: 140 }.reasons("c")
    == [(60, :lower_demand), (40, :cheaper_power)]
}

test "a generator that was relieving a line is told when cheaper power takes its place" {
  scene = Scene { ..trio(before: [0, 300, 0], demand: 300), relief_before: [0, 300, 0] }
  expect scene.outputs() == [150, 0, 150]
  expect scene.steps("b") == [TurnDown(150, :cheaper_power), TurnDown(150, :overload, ["a-c"])]
}

test "dearer power only displaces cheaper power for the sake of a full line" (seed: u64) {
  (grid, hours) = random_hours(seed)
  for island in hours.flat_map(done => done.islands) {
    exports = island.island.exports(island.dispatch.taken)
    full = island.island.network.branches
      .filter(it => it.scaled_flow(exports).abs() > (it.limit - 1) * it.scale)
      .map(it => copy grid.lines[it.line].name)

    for rank, run in island.runs {
      for step in explain(grid, island, rank) {
        expect step.lines.is_empty() == (step.reason is not :overload)
        expect step.lines.all(line => full.has(line))
      }

      if run.output == run.unit.window().ceiling { continue }
      for other in island.runs.filter(it => it.unit.price() > run.unit.price()) {
        is_displacing = other.output > other.unit.window().floor
        expect not is_displacing or (other.unit.town != run.unit.town and not full.is_empty())
      }
    }
  }
}
