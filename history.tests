import ./budget { Room, Sizes }
import ./tests/measure { size_in_list }

data Idle<T: Plain> { register: T }

Idle<T: Plain> is Machine {
  fn step(edit self, edit _memory: Memory) {}
  fn is_halted(self) -> Bool { false }
  fn call_depth(self) -> Int { 0 }
  fn size_in_bytes(self) -> Size { size_in_list(self) }
}

fn is_charged_enough<M: Machine>(machine: M) -> Bool {
  history = History.new(machine, 2, interval: 1)
  sizes = Sizes { memory: 0, machine: machine.size_in_bytes() }
  size_in_list(history.checkpoints[0]) + size_in_list(history.machines[0])
    <= sizes.cost(Room { pages: 0, checkpoints: 1 })
}

test "the budget is charged at least what a checkpoint takes, with its padding" {
  expect is_charged_enough(Idle { register: u8(0) })
  expect is_charged_enough(Idle { register: [u32(0); 33] })
  expect is_charged_enough(Idle { register: i128(0) })
}
