import rewind { Engine }
import ../fixtures/sizes { smallest_budget }
import ./scrambler { Scrambler, first_state }

const steps = 40

// The machine has run to its halt. The checkpoints are 10 apart, or only at the start and the end.
fn finished(has_room: Bool) -> Engine<Scrambler> {
  first = first_state(5, 600, steps)
  budget = if has_room { 1 << 20 } else { smallest_budget(first.machine, first.bytes.size) }
  var engine = Engine.new(first.machine, first.bytes, budget, 10)
  engine.run(steps)
  engine
}

fn position_of(machine: Scrambler) -> Int { steps - machine.steps_left }

test "a lone hit is found wherever it is among the checkpoints" {
  var engine = finished(each(true, false))
  wanted = each(0..steps)
  expect engine.run_back_to_breakpoint((cpu, _) => position_of(cpu) == wanted) == :breakpoint
  expect engine.position == wanted and position_of(engine.machine) == wanted
}

test "running back again and again visits each hit, newest first" {
  var engine = finished(each(true, false)), visited = List<Int>()
  hits = [0, 9, 10, 11, 13, 30, 39, 40]
  while engine.run_back_to_breakpoint((cpu, _) => hits.has(position_of(cpu))) is :breakpoint {
    visited.push(engine.position)
  }

  expect visited == [39, 30, 13, 11, 10, 9, 0]
}

test "with no hit, running back ends at the start" {
  var engine = finished(each(true, false))
  expect engine.run_back_to_breakpoint((_, _) => false) == :start
  expect engine.position == 0 and engine.memory.bytes == first_state(5, 600, steps).bytes
}

test "a hit at the limit, or where the machine halts, counts as a hit" {
  var engine = finished(true)
  engine.go_to(0)
  expect engine.run_to_breakpoint(9, (cpu, _) => position_of(cpu) == 10) == :arrived
  expect engine.run_to_breakpoint(1, (cpu, _) => position_of(cpu) == 10) == :breakpoint
  expect engine.run_to_breakpoint(99, (cpu, _) => position_of(cpu) == steps) == :breakpoint
  expect engine.run_to_breakpoint(99, (_, _) => true) == :halted
}

test "a hit at the very end of a wide gap leaves dense checkpoints behind it" {
  // The budget has room for some 25 checkpoints, so the oldest gap is wide.
  first = first_state(5, 600, 2000)
  var engine = Engine.new(first.machine, first.bytes, 30_000, 1)
  engine.run(2000)
  wanted = engine.checkpoints()[1] - 1
  expect engine.run_back_to_breakpoint((cpu, _) => cpu.steps_left == 2000 - wanted) == :breakpoint
  expect engine.checkpoints().last_items(2) == [wanted - 1, wanted]
}
