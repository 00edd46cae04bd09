import rewind { Engine, Input, Machine, Memory, Stop }
import ./sweeper { zeros }

// An input sets the speed.
data Car { distance: Int = 0, speed: Int = 0 }

Car is Machine {
  fn step(edit self, edit _memory: Memory) { @distance += @speed }
  fn take_sent_input(edit self, input: u64, edit _memory: Memory) { @speed = Int(input) }
  fn is_halted(self) -> Bool { false }
  fn call_depth(self) -> Int { 0 }
  fn size_in_bytes(self) -> Size { 16 }
}

fn go_back(edit engine: Engine<Car>, distance: Int) -> Stop {
  engine.go_to(engine.position - distance)
}

test "going back too far stops at the start, and keeps the inputs and the present" {
  var engine = Engine.new(Car {}, zeros(1), 1 << 20, max_inputs: 4)
  expect engine.send(1) == :accepted
  engine.run(4)
  expect engine.position == 5 and engine.machine.distance == 4

  expect go_back(edit engine, 10) == :start and engine.position == 0 and engine.machine == Car {}
  expect engine.present == 5 and engine.inputs() == [Input { position: 0, value: 1 }]
  expect go_back(edit engine, 1) == :start
  expect engine.go_to(0) == :arrived
  expect engine.go_to(5) == :arrived and engine.machine.distance == 4
  expect engine.go_to(Int.min_value()) == :start and engine.position == 0
}
