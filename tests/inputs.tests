import rewind { BudgetTooSmall, Engine, Input, Machine, Memory }
import ./sweeper { Sweeper, zeros }

const halt: u64 = 0
const interrupt: u64 = 99

// An instruction adds the gain to the total. An input that isn't one of those above becomes the
// gain, and is stored in byte 300.
data Counter { total: Int = 0, gain: Int = 1, depth: Int = 0, has_halted: Bool = false }

Counter is Machine {
  fn step(edit self, edit _memory: Memory) { @total += @gain }

  fn take_sent_input(edit self, input: u64, edit memory: Memory) {
    if input == halt {
      @has_halted = true
    } else if input == interrupt {
      @depth += 1
    } else {
      @gain = Int(input)
      memory.write(300, u8(input))
    }
  }

  fn is_halted(self) -> Bool { @has_halted }
  fn call_depth(self) -> Int { @depth }
  fn size_in_bytes(self) -> Size { 32 }
}

// What a Counter with 512 bytes needed before there were inputs.
const smallest_budget = 1232

fn with_room_for(max_inputs: Size) -> Engine<Counter> {
  budget = each(smallest_budget + 16 * max_inputs, 1 << 20)
  Engine.new(Counter {}, zeros(2), budget, each(1, 2, 3, 10_000), max_inputs)
}

fn game() -> Engine<Counter> {
  var engine = with_room_for(3)
  engine.run(3)
  expect engine.send(10) == :accepted
  engine.run(2)
  expect engine.send(5) == :accepted and engine.send(7) == :accepted
  engine.run(2)
  engine
}

const game_inputs: List<Input> = [
  Input { position: 3, value: 10 },
  Input { position: 6, value: 5 },
  Input { position: 7, value: 7 },
]

// The position, the total and byte 300.
fn reading(engine: Engine<Counter>) -> (Int, Int, Int) {
  (engine.position, engine.machine.total, engine.memory.bytes[300])
}

test "stepping back undoes each input, and going forward takes it again" {
  var engine = game()
  expect reading(engine) == (10, 37, 7) and engine.present == 10 and engine.inputs() == game_inputs
  totals = [30, 23, 23, 23, 13, 3, 3, 2, 1, 0]
  stored = [7, 7, 5, 10, 10, 10, 0, 0, 0, 0]
  for at in 0..10 {
    expect engine.step_back() and reading(engine) == (9 - at, totals[at], stored[at])
    expect engine.present == 10 and engine.inputs() == game_inputs
  }

  expect engine.go_to(10) == :arrived and reading(engine) == (10, 37, 7)
}

test "breakpoints see the state between two inputs, and a run goes on past the present" {
  var engine = game()
  expect engine.run_back_to_breakpoint((_, memory) => memory.bytes[300] == 5) == :breakpoint
  expect engine.position == 7
  expect engine.run_back_to_breakpoint((_, memory) => memory.bytes[300] == 5) == :start
  expect engine.position == 0
  expect engine.run_to_breakpoint(100, (_, memory) => memory.bytes[300] == 5) == :breakpoint
  expect engine.position == 7
  expect engine.run(5) == :arrived and reading(engine) == (12, 51, 7) and engine.present == 12
}

test "an input is refused before the present, or when the room is full, and changes nothing" {
  var engine = game()
  engine.go_to(5)
  expect engine.send(2) == :before_present and reading(engine) == (5, 13, 10)
  engine.go_to(10)
  expect engine.send(2) == :full and reading(engine) == (10, 37, 7)
  expect engine.present == 10 and engine.inputs() == game_inputs
}

test "forgetting the future frees its inputs' room for different ones" {
  var engine = game()
  engine.go_to(7)
  engine.forget_future()
  expect reading(engine) == (7, 23, 5) and engine.present == 7
  expect engine.inputs() == game_inputs[..2]
  expect engine.send(2) == :accepted
  engine.run(2)
  expect reading(engine) == (10, 27, 2)
  engine.go_to(0)
  engine.go_to(10)
  expect reading(engine) == (10, 27, 2)
}

test "an input that raises the call depth is a call" {
  var engine = with_room_for(2)
  expect engine.send(4) == :accepted
  engine.run(2)
  expect engine.send(interrupt) == :accepted
  engine.run(4)
  expect reading(engine) == (8, 24, 4)
  expect engine.run_back_to_entry() == :arrived
  expect reading(engine) == (4, 8, 4) and engine.machine.depth == 1
  engine.step_back()
  expect reading(engine) == (3, 8, 4) and engine.machine.depth == 0
  engine.go_to(0)
  expect reading(engine) == (0, 0, 0) and engine.machine.gain == 1
}

test "an input can halt the machine, and a refusal gives the first reason that applies" {
  var engine = with_room_for(1)
  engine.run(2)
  expect engine.send(halt) == :accepted
  expect engine.machine.is_halted() and reading(engine) == (3, 2, 0)
  expect engine.send(5) == :halted
  engine.go_to(0)
  expect engine.send(5) == :before_present
  expect engine.go_to(9) == :halted and reading(engine) == (3, 2, 0) and engine.present == 3
}

test "there's no room for inputs unless it's asked for" {
  expect Engine.new(Counter {}, zeros(2), 0) fails refusal and refusal.needed == smallest_budget
  var engine = Engine.new(Counter {}, zeros(2), each(smallest_budget, 1 << 20))
  expect engine.send(5) == :full
}

test "the smallest budget holds all the inputs that were asked for" {
  needed = smallest_budget + 16_000
  expect Engine.new(Counter {}, zeros(2), needed - 1, max_inputs: 1000) fails refusal
    and refusal == BudgetTooSmall { budget: needed - 1, needed }
  var engine = Engine.new(Counter {}, zeros(2), needed, max_inputs: 1000)
  for _ in 0..1000 { expect engine.send(5) == :accepted }
  expect engine.send(5) == :full and engine.history_size() <= needed
}

test "a machine that doesn't take inputs ignores them, but they're recorded and charged" {
  var engine = Engine.new(Sweeper { pages: 1 }, zeros(1), 1 << 20, max_inputs: 1)
  size = engine.history_size()
  expect engine.send(u64.max_value()) == :accepted and engine.position == 1
  expect engine.machine == Sweeper { pages: 1 } and engine.memory.bytes == zeros(1)
  expect engine.inputs() == [Input { position: 0, value: u64.max_value() }]
  expect engine.history_size() == size + 16
}
