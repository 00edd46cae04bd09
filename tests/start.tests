import bytes
import rewind { Engine, Input, Machine, Memory, Stop }
import ../fixtures/sizes { page_size, zeros }

// An input sets the speed, and the road ends at 100.
data Car { distance: Int = 0, speed: Int = 0 }

Car is Machine {
  fn step(edit self, edit _memory: Memory) { @distance += @speed }
  fn take_sent_input(edit self, input: u64, edit _memory: Memory) { @speed = Int(input) }
  fn is_halted(self) -> Bool { @distance >= 100 }
  fn call_depth(self) -> Int { 0 }
  fn size_in_bytes(self) -> Size { 16 }
}

fn go_back(edit engine: Engine<Car>, distance: Int) -> Stop {
  engine.go_to(engine.position - distance)
}

test "going back too far stops at the start, and keeps the inputs and the present" {
  var engine = Engine.new(Car {}, zeros(page_size), 1 << 20, max_inputs: 4)
  expect engine.send(1) == :accepted
  engine.run(4)
  expect engine.position == 5 and engine.machine.distance == 4

  expect go_back(edit engine, 10) == :start and engine.position == 0 and engine.machine == Car {}
  expect engine.present == 5 and engine.inputs() == [Input { position: 0, value: 1 }]
  expect go_back(edit engine, 1) == :start
  expect engine.go_to(0) == :arrived
  expect engine.go_to(5) == :arrived and engine.machine.distance == 4
  expect engine.go_to(Int.min_value()) == :start and engine.position == 0
}

// Changes the first input so that the car halts early, and then goes before the start.
fn after_an_early_halt() -> Engine<Car> {
  var engine = Engine.new(Car {}, zeros(page_size), 1 << 20, max_inputs: 4)
  expect engine.send(1) == :accepted
  engine.run(4)
  expect engine.send(2) == :accepted
  engine.run(4)
  expect engine.position == 10 and engine.machine.distance == 12

  expect engine.change_input(0, 50) == :changed(:halted)
  expect engine.position == 3 and engine.machine.distance == 100
  expect engine.go_to(-1) == :start and engine.position == 0
  engine
}

test "going back too far from an early halt keeps the run beyond it" {
  var engine = after_an_early_halt()
  expect engine.present == 10
  expect engine.inputs() == [Input { position: 0, value: 50 }, Input { position: 5, value: 2 }]
  expect engine.send(3) == :before_present
  expect engine.change_input(0, 1) == :changed(:arrived) and engine.position == 0
  expect engine.go_to(10) == :arrived and engine.machine.distance == 12
}

test "the position that you're at isn't a hit, with a limit of 0 or at the start" {
  var engine = after_an_early_halt()
  _ = engine.change_input(0, 1)
  engine.go_to(10)
  engine.go_to(3)
  expect engine.run_to_breakpoint(0, (_, _) => true) == :arrived and engine.position == 3
  engine.go_to(0)
  expect engine.run_back_to_breakpoint((_, _) => true) == :start and engine.position == 0
  expect bytes.memory_size(engine) is none
}
