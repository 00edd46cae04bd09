// Compares the budget with the heap that an engine really takes, which only a built program shows.
import bytes
import rewind { Engine, Machine, Memory }
import runtime
import tasks

// The allocator rounds up each of the budget's six blocks, which comes to 13 KB at the most.
const rounding = 16 << 10

// Writes to each of its first `pages` pages in every step.
data Cpu<n> { pages: Size, registers: [u64; n] = [0; n] }

Cpu<n> is Machine {
  fn step(edit self, edit memory: Memory) {
    for page in 0..@pages { memory.write(page * 256, 1) }
  }

  fn is_halted(self) -> Bool { false }
  fn call_depth(self) -> Int { 0 }
  fn size_in_bytes(self) -> Size { bytes.memory_size(self) else panic("it can be measured") }
}

// A built program aligns this array to 64 bytes, and pads any record that holds it to match.
data Aligned { pc: Int = 0, registers: [u64; 32] = [0; 32] }

Aligned is Machine {
  fn step(edit self, edit _memory: Memory) { @pc += 1 }
  fn is_halted(self) -> Bool { false }
  fn call_depth(self) -> Int { 0 }
  fn size_in_bytes(self) -> Size { bytes.memory_size(self) else panic("it can be measured") }
}

fn heap_left() -> Int {
  runtime.read(:memory_left) else panic("the work has a memory limit")
}

fn check<M: Machine>(what: Str, machine: M, memory_size: Size, budget: Size, inputs: Size = 0) {
  image = List.filled(memory_size, u8(0))
  before = heap_left()
  var engine = Engine.new(machine, image, budget, 1, inputs)
  reserved = before - heap_left()
  if reserved > budget + rounding { panic("{what}: {reserved} bytes for a budget of {budget}") }

  for _ in 0..inputs {
    if engine.send(1) is not :accepted { panic("{what}: an input was refused") }
  }

  // No budget here has room for 20,000 checkpoints, so this fills the history and thins it.
  for target in [20_000, 7_000, 40_000, 0] {
    engine.go_to(target)
    after_move = before - heap_left()
    _ = engine.change_input(target / 2, 2)
    used = max(after_move, before - heap_left())
    if used > reserved {
      panic("{what}: history grew from {reserved} to {used} bytes")
    }
  }
}

fn main() {
  // The heap is only counted under a limit.
  tasks.isolated(limits: tasks.Limits { memory: 1 << 30 }, () => {
    // The allocator rounds each size differently, so one of these is far from a round number.
    for budget in [1_000_000, 5_555_555, 16 << 20] {
      check("many pages", Cpu<1> { pages: 16 }, 1 << 18, budget)
      check("no pages", Cpu<1> { pages: 0 }, 0, budget)
      check("a large machine", Cpu<500> { pages: 4 }, 1024, budget)
      check("an aligned machine", Aligned {}, 1024, budget)
      check("many inputs", Cpu<1> { pages: 4 }, 1024, budget, inputs: budget / 20)
    }
  })
}
