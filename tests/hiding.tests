// A replay has a different log from the first run, so a machine mustn't be able to see the log.
import bytes
import rewind { Engine, Machine, Memory }

// Adds up how large its Memory seems to be after each write.
data Measurer { total: Int = 0 }

Measurer is Machine {
  fn step(edit self, edit memory: Memory) {
    memory.write(0, 1)
    @total += bytes.memory_size(memory) else 1
  }

  fn is_halted(self) -> Bool { false }
  fn call_depth(self) -> Int { 0 }
  fn size_in_bytes(self) -> Size { 8 }
}

test "a machine that measures its memory does the same in a replay" {
  var engine = Engine.new(Measurer {}, [0], 100_000, 1)
  engine.run(20)
  first = engine.machine
  engine.go_to(0)
  engine.go_to(20)
  expect engine.machine == first
}
