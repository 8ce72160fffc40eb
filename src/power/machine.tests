import ./samples { generator_at }

// Runs a generator flat out from cold. The plan has a # for each hour that it's wanted.
fn outputs(generator: Generator, plan: Str) -> List<Int> {
  var machine = Machine.cold
  plan.bytes.map(mark => {
    status = machine.status(generator, mark == '#')
    machine = machine.after(status, machine.window(generator, status).ceiling)
    machine.output()
  })
}

const slow = generator_at("a", ramp: 120, warm_up_hours: 2)

test "a generator warms up, ramps up to its capacity, and ramps down after its plan ends" {
  expect outputs(slow, "######....") == [0, 0, 120, 240, 300, 300, 180, 60, 0, 0]
}

test "one that needs no warming starts at once" {
  expect outputs(generator_at("a"), ".#.#") == [0, 300, 0, 300]
}

test "a warm-up that's interrupted begins again" {
  expect outputs(slow, "##.###") == [0, 0, 0, 0, 0, 120]
}

test "a generator stays warm until it has stopped" {
  expect outputs(slow, "#####.#") == [0, 0, 120, 240, 300, 180, 300]
  expect outputs(slow, "###.###") == [0, 0, 120, 0, 0, 0, 120]
}

test "a running generator can only fall by its ramp" {
  expect Machine.warm(200).window(slow, :running) == Window { floor: 80, ceiling: 300 }
}

test "after any plan, a generator sells once it's had the hours that it's said to need" (
  plan: List<Bool>,
) {
  generator = generator_at("a", ramp: 120, warm_up_hours: each(0, 1, 3))
  var machine = Machine.cold
  for is_planned in plan {
    status = machine.status(generator, is_planned)
    machine = machine.after(status, machine.window(generator, status).ceiling)
  }

  marks = plan.map(is_planned => if is_planned { "#" } else { "." }).join("")
  later = outputs(generator, "{marks}####")
  expect later[plan.size..].find_where(mw => mw > 0) == machine.hours_to_warm(generator)
}
