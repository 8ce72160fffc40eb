// How a generator warms up, ramps and stops, from one hour to the next.
import ./grid { Generator, Megawatts }

// A generator's state at the end of an hour.
pub type Machine = cold | warming(hours: Size) | warm(output: Megawatts)

// What a generator does in an hour.
pub type Status =
  | off
  | warming
  | running
  | stopping  // It's outside its plan, and ramping down as fast as it can.
  | easing    // It's outside its plan, but the lines need it to come down slowly.
  | broken
  | tripped  // A breakdown elsewhere left its output with nowhere to go.

// The outputs that a generator can reach in an hour.
pub data Window { floor: Megawatts, ceiling: Megawatts } where floor <= ceiling

pub fn Machine.output(self) -> Megawatts {
  if self is :warm(output) { output } else { 0 }
}

pub fn Machine.status(
  self,
  generator: Generator,
  is_planned: Bool,
  must_ease: Bool = false,
) -> Status {
  claim result is not (:broken | :tripped)

  if not is_planned and must_ease and @output() > 0 { return :easing }
  if not is_planned {
    return if @output() > generator.ramp { :stopping } else { :off }
  }

  if self is :warm(_) or @hours_warmed() >= generator.warm_up_hours { :running } else { :warming }
}

pub fn Machine.window(self, generator: Generator, status: Status) -> Window {
  floor = max(@output() - generator.ramp, 0)
  match status {
    :running => Window { floor, ceiling: min(@output() + generator.ramp, generator.capacity) }
    :stopping => Window { floor, ceiling: floor }
    :easing => Window { floor, ceiling: @output() * 4 / 5 }
    :off | :warming | :broken | :tripped => Window { floor: 0, ceiling: 0 }
  }
}

pub fn Machine.after(self, status: Status, output: Megawatts) -> Machine {
  match status {
    :running | :stopping => :warm(output)
    :easing => if output > 0 { :warm(output) } else { :cold }
    :warming => :warming(@hours_warmed() + 1)
    :off | :broken | :tripped => :cold
  }
}

// The hours of heating that it still needs before it can sell.
pub fn Machine.hours_to_warm(self, generator: Generator) -> Size {
  // If it's offered, it sells just when there are none left.
  claim (result == 0) == (@status(generator, true) is :running)
  claim if self is :cold { result == generator.warm_up_hours }
  claim if self is :warming(hours) and result > 0 { hours + result == generator.warm_up_hours }

  if self is :warm(_) { 0 } else { generator.warm_up_hours - @hours_warmed() }
}

fn Machine.hours_warmed(self) -> Size {
  if self is :warming(hours) { hours } else { 0 }
}

// Whether a generator's limits allow it to go from `before` to `after` in one hour.
pub spec fn limits_allow(generator: Generator, before: Machine, after: Machine) -> Bool {
  can_start = after.output() <= generator.ramp
  is_allowed = match (before, after) {
    (:cold, :warming(hours)) => hours == 1
    (:cold, :warm(_)) => generator.warm_up_hours == 0 and can_start
    (:warming(done), :warming(hours)) => hours == done + 1
    (:warming(done), :warm(_)) => done >= generator.warm_up_hours and can_start
    (:warm(_), :warming(_)) => false
    (:warm(from), :warm(to)) => from - generator.ramp <= to <= from + generator.ramp
    (_, :cold) => before.output() <= generator.ramp
  }

  is_allowed and after.output() <= generator.capacity
}

// What those limits come to, over any number of hours or days: no change is more than the ramp, and
// after being cold a generator makes nothing for its whole warm-up, even if it breaks meanwhile.
pub proof fn limits_protect(generator: Generator, states: [Machine]) {
  require every at in 1..states.size {
    states[at] is :cold or limits_allow(generator, states[at - 1], states[at])
  }

  claim every at in 1..states.size {
    if limits_allow(generator, states[at - 1], states[at]) {
      -generator.ramp <= states[at].output() - states[at - 1].output() <= generator.ramp
    }
  }

  claim every later in 0..states.size, earlier in 0..later {
    if states[earlier] is :cold and states[later].output() > 0 {
      later - earlier > generator.warm_up_hours
    }
  } by {
    warms_hourly(generator, states, earlier, later)
  }
}

proof fn warms_hourly(generator: Generator, states: [Machine], cold_at: Int, at: Int) {
  require every i in 1..states.size {
    states[i] is :cold or limits_allow(generator, states[i - 1], states[i])
  }

  require 0 <= cold_at <= at < states.size, states[cold_at] is :cold
  decreases at
  claim match states[at] {
    :cold => true
    :warming(hours) => hours <= at - cold_at
    :warm(_) => at - cold_at > generator.warm_up_hours
  }

  if at > cold_at { warms_hourly(generator, states, cold_at, at - 1) }
}
