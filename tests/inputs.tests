import rewind { BudgetTooSmall, Engine, Input, Machine }
import ../fixtures/counter { Counter, halt, interrupt }
import ../fixtures/sizes { input_cost, page_size, smallest_budget, zeros }
import ../fixtures/sweeper { Sweeper }

const memory_size = 2 * page_size

// The smallest budget that has no room for inputs.
const base_budget = smallest_budget(Counter {}, memory_size)

fn with_room_for(max_inputs: Size) -> Engine<Counter> {
  budget = each(base_budget + input_cost * max_inputs, 1 << 20)
  Engine.new(Counter {}, zeros(memory_size), budget, each(1, 2, 3, 10_000), max_inputs)
}

fn game() -> Engine<Counter> {
  var engine = with_room_for(3)
  engine.run(3)
  expect engine.send(10) == :accepted
  engine.run(2)
  expect engine.send(5) == :accepted and engine.send(7) == :accepted
  engine.run(2)
  engine
}

const game_inputs: List<Input> = [
  Input { position: 3, value: 10 },
  Input { position: 6, value: 5 },
  Input { position: 7, value: 7 },
]

// The position, the total and byte 300.
fn reading(engine: Engine<Counter>) -> (Int, Int, Int) {
  (engine.position, engine.machine.total, engine.memory.bytes[300])
}

test "stepping back undoes each input, and going forward takes it again" {
  var engine = game()
  expect reading(engine) == (10, 37, 7) and engine.present == 10 and engine.inputs() == game_inputs
  totals = [30, 23, 23, 23, 13, 3, 3, 2, 1, 0]
  stored = [7, 7, 5, 10, 10, 10, 0, 0, 0, 0]
  for at in 0..10 {
    expect engine.step_back() and reading(engine) == (9 - at, totals[at], stored[at])
    expect engine.present == 10 and engine.inputs() == game_inputs
  }

  expect engine.go_to(10) == :arrived and reading(engine) == (10, 37, 7)
}

test "breakpoints see the state between two inputs, and a run goes on past the present" {
  var engine = game()
  expect engine.run_back_to_breakpoint((_, memory) => memory.bytes[300] == 5) == :breakpoint
  expect engine.position == 7
  expect engine.run_back_to_breakpoint((_, memory) => memory.bytes[300] == 5) == :start
  expect engine.position == 0
  expect engine.run_to_breakpoint(100, (_, memory) => memory.bytes[300] == 5) == :breakpoint
  expect engine.position == 7
  expect engine.run(5) == :arrived and reading(engine) == (12, 51, 7) and engine.present == 12
}

test "an input is refused before the present, or when the room is full, and changes nothing" {
  var engine = game()
  engine.go_to(5)
  expect engine.send(2) == :before_present and reading(engine) == (5, 13, 10)
  engine.go_to(10)
  expect engine.send(2) == :full and reading(engine) == (10, 37, 7)
  expect engine.present == 10 and engine.inputs() == game_inputs
}

test "forgetting the future frees its inputs' room for different ones" {
  var engine = game()
  engine.go_to(7)
  engine.forget_future()
  expect reading(engine) == (7, 23, 5) and engine.present == 7
  expect engine.inputs() == game_inputs[..2]
  expect engine.send(2) == :accepted
  engine.run(2)
  expect reading(engine) == (10, 27, 2)
  engine.go_to(0)
  engine.go_to(10)
  expect reading(engine) == (10, 27, 2)
}

test "an input that raises the call depth is a call" {
  var engine = with_room_for(2)
  expect engine.send(4) == :accepted
  engine.run(2)
  expect engine.send(interrupt) == :accepted
  engine.run(4)
  expect reading(engine) == (8, 24, 4)
  expect engine.run_back_to_entry() == :arrived
  expect reading(engine) == (4, 8, 4) and engine.machine.depth == 1
  engine.step_back()
  expect reading(engine) == (3, 8, 4) and engine.machine.depth == 0
  engine.go_to(0)
  expect reading(engine) == (0, 0, 0) and engine.machine.gain == 1
}

test "an input can halt the machine, and a refusal gives the first reason that applies" {
  var engine = with_room_for(1)
  engine.run(2)
  expect engine.send(halt) == :accepted
  expect engine.machine.is_halted() and reading(engine) == (3, 2, 0)
  expect engine.send(5) == :halted
  engine.go_to(0)
  expect engine.send(5) == :before_present
  expect engine.go_to(9) == :halted and reading(engine) == (3, 2, 0) and engine.present == 3
}

test "there's no room for inputs unless it's asked for" {
  expect Engine.new(Counter {}, zeros(memory_size), 0) fails refusal
    and refusal.needed == base_budget
  var engine = Engine.new(Counter {}, zeros(memory_size), each(base_budget, 1 << 20))
  expect engine.send(5) == :full
}

test "the smallest budget holds all the inputs that were asked for" {
  needed = base_budget + input_cost * 1000
  expect Engine.new(Counter {}, zeros(memory_size), needed - 1, max_inputs: 1000) fails refusal
    and refusal == BudgetTooSmall { budget: needed - 1, needed }
  var engine = Engine.new(Counter {}, zeros(memory_size), needed, max_inputs: 1000)
  for _ in 0..1000 { expect engine.send(5) == :accepted }
  expect engine.send(5) == :full and engine.history_size() <= needed
}

test "a machine that doesn't take inputs ignores them, but they're recorded and charged" {
  var engine = Engine.new(Sweeper { pages: 1 }, zeros(page_size), 1 << 20, max_inputs: 1)
  size = engine.history_size()
  expect engine.send(u64.max_value()) == :accepted and engine.position == 1
  expect engine.machine == Sweeper { pages: 1 } and engine.memory.bytes == zeros(page_size)
  expect engine.inputs() == [Input { position: 0, value: u64.max_value() }]
  expect engine.history_size() == size + 16
}

fn change(edit engine: Engine<Counter>, position: Size, value: u64) {
  expect engine.change_input(position, value) == :changed(:arrived)
}

test "changing an input keeps the position, the present and the other inputs" {
  var engine = game()
  engine.go_to(2)
  change(edit engine, 3, 20)
  expect reading(engine) == (2, 2, 0) and engine.present == 10
  expect engine.inputs() == [Input { position: 3, value: 20 }, game_inputs[1], game_inputs[2]]
  expect engine.go_to(10) == :arrived and reading(engine) == (10, 57, 7)
}

test "the input that's due next can be changed, and the room stays full" {
  var engine = game()
  engine.go_to(7)
  change(edit engine, 7, 2)
  expect reading(engine) == (7, 23, 5)
  expect engine.step() and reading(engine) == (8, 23, 2)
  expect engine.go_to(10) == :arrived and reading(engine) == (10, 27, 2)
  expect engine.send(4) == :full
}

test "breakpoints see a changed input's new value, and not its old one" {
  var engine = game()
  engine.go_to(0)
  change(edit engine, 6, 8)
  expect engine.run_to_breakpoint(100, (_, memory) => memory.bytes[300] == 8) == :breakpoint
  expect engine.position == 7
  expect engine.go_to(10) == :arrived and reading(engine) == (10, 37, 7)
  expect engine.run_back_to_breakpoint((_, memory) => memory.bytes[300] == 5) == :start
  expect engine.position == 0
}

test "a change is refused where there's no input, and changes nothing" {
  var engine = game()
  history = (engine.checkpoints(), engine.history_size())
  position = each(0, 4, 10, 1_000_000, -1, Int.min_value(), Int.max_value())
  expect engine.change_input(position, 2) == :no_input
  expect reading(engine) == (10, 37, 7) and engine.present == 10 and engine.inputs() == game_inputs
  expect (engine.checkpoints(), engine.history_size()) == history
}

test "an input that was forgotten can't be changed" {
  var engine = game()
  engine.go_to(each(0, 7))
  engine.forget_future()
  expect engine.change_input(7, 2) == :no_input
}

test "an input can be changed back, or to the value that it has" {
  var engine = game()
  engine.go_to(0)
  change(edit engine, 3, 1)
  change(edit engine, 7, 1)
  expect engine.go_to(10) == :arrived and reading(engine) == (10, 7, 1)
  engine.go_to(0)
  change(edit engine, 3, 10)
  change(edit engine, 7, 7)
  change(edit engine, 6, 5)
  expect engine.go_to(10) == :arrived and reading(engine) == (10, 37, 7)
}

test "an input can be changed to any u64" {
  var engine = Engine.new(Sweeper { pages: 1 }, zeros(page_size), 1 << 20, max_inputs: 1)
  value: u64 = each(0, u64.max_value())
  expect engine.send(1) == :accepted and engine.change_input(0, value) == :changed(:arrived)
  expect engine.inputs() == [Input { position: 0, value }]
}

test "changing an input that was already taken shows at once, and in each step back" {
  var engine = game()
  change(edit engine, 3, 20)
  expect reading(engine) == (10, 57, 7) and engine.present == 10
  totals = [50, 43, 43, 43, 23, 3, 3, 2, 1, 0]
  stored = [7, 7, 5, 20, 20, 20, 0, 0, 0, 0]
  for at in 0..10 {
    expect engine.step_back() and reading(engine) == (9 - at, totals[at], stored[at])
  }
}

test "the input that was just taken can be changed" {
  var engine = game()
  engine.go_to(7)
  change(edit engine, 6, 8)
  expect reading(engine) == (7, 23, 8) and engine.present == 10
  expect engine.step() and reading(engine) == (8, 23, 7)
}

test "a change can make a call, or take one away" {
  var engine = game()
  change(edit engine, 6, interrupt)
  expect engine.run_back_to_entry() == :arrived and reading(engine) == (7, 23, 10)
  engine.go_to(10)
  change(edit engine, 6, 5)
  expect engine.run_back_to_entry() == :start
}

test "a change that ends the run before this position stops at the halt, and can be undone" {
  var engine = game()
  expect engine.change_input(3, halt) == :changed(:halted)
  expect reading(engine) == (4, 3, 0) and engine.machine.is_halted() and engine.present == 10
  expect engine.inputs() == [Input { position: 3, value: halt }, game_inputs[1], game_inputs[2]]
  change(edit engine, 3, 10)
  expect reading(engine) == (4, 3, 10)
  expect engine.go_to(10) == :arrived and reading(engine) == (10, 37, 7)
}

test "a change that ends the run just at this position keeps the place" {
  var engine = game()
  engine.go_to(8)
  change(edit engine, 7, halt)
  expect reading(engine) == (8, 23, 5) and engine.machine.is_halted()
}

test "the present and the inputs beyond a new halt stay, until they're forgotten" {
  var engine = game()
  engine.go_to(0)
  change(edit engine, 6, halt)
  expect engine.go_to(10) == :halted and reading(engine) == (7, 23, 10) and engine.present == 10
  change(edit engine, 7, 2)
  expect engine.inputs().last() == Input { position: 7, value: 2 }
  expect not engine.step() and engine.send(2) == :before_present
  engine.forget_future()
  expect engine.present == 7 and engine.inputs().size == 2 and engine.send(2) == :halted
  change(edit engine, 6, 5)
  expect engine.send(2) == :accepted and reading(engine) == (8, 23, 2)
}
