import rewind { Engine }
import ../memory { steps_run }
import ./scrambler { every_state, first_state }

test "stepping back from the halt and forward again passes through every state" {
  first = first_state(7, 1300, 100)
  states = every_state(first)
  var engine = Engine.new(first.machine, first.bytes, 1 << 20, each(1, 7, 100, 101))
  expect engine.run(1000) == :halted and engine.position == 100
  for state in reverse states[..100] {
    expect engine.step_back()
    expect engine.machine == state.machine and engine.memory.bytes == state.bytes
  }

  expect not engine.step_back()
  for state in states[1..] {
    expect engine.step()
    expect engine.machine == state.machine and engine.memory.bytes == state.bytes
  }

  expect not engine.step()
}

test "a checkpoint is taken at each interval, and going back drops the later ones" {
  first = first_state(7, 1300, 100)
  var engine = Engine.new(first.machine, first.bytes, 1 << 20, 10)
  engine.run(35)
  expect engine.checkpoints() == [0, 10, 20, 30]
  engine.go_to(19)
  expect engine.checkpoints() == [0, 10]
  engine.step()
  expect engine.checkpoints() == [0, 10, 20]
}

test "a machine that starts halted stays at the start" {
  first = first_state(7, 10, 0)
  var engine = Engine.new(first.machine, first.bytes, 1 << 20)
  expect engine.run(0) == :arrived and engine.run(1) == :halted and engine.position == 0
}

test "a move back replays only what's after the checkpoint before its target" {
  first = first_state(7, 1300, 100)
  var engine = Engine.new(first.machine, first.bytes, 1 << 20, 10)
  engine.run(95)
  (target, replayed) = each((95, 0), (94, 4), (90, 0), (89, 9), (13, 3), (0, 0))
  engine.go_to(target)
  expect steps_run(engine.memory) == 95 + replayed
}

test "a count, a limit and a target may each be as large as README.md says" {
  first = first_state(7, 1300, 100)
  var engine = Engine.new(first.machine, first.bytes, 1 << 20, 10)
  engine.run(5)
  stop = match each(0..3) {
    0 => engine.run(Size.largest())
    1 => engine.run_to_breakpoint(Size.largest(), (_, _) => false)
    else => engine.go_to(1 << 56)
  }

  expect stop == :halted and engine.position == 100
}
