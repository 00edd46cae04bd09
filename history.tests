import ./budget { Room, Sizes }
import ./tests/measure { size_in_list }

data Idle<T: Plain> { register: T }

Idle<T: Plain> is Machine {
  fn step(edit self, edit _memory: Memory) {}
  fn is_halted(self) -> Bool { false }
  fn call_depth(self) -> Int { 0 }
  fn size_in_bytes(self) -> Size { size_in_list(self) }
}

fn is_charged_enough<M: Machine>(machine: M) -> Bool {
  history = History.new(machine, 2, interval: 1)
  sizes = Sizes { memory: 0, machine: machine.size_in_bytes() }
  size_in_list(history.checkpoints[0]) + size_in_list(history.machines[0])
    <= sizes.cost(Room { pages: 0, checkpoints: 1 })
}

test "the budget is charged at least what a checkpoint takes, with its padding" {
  expect is_charged_enough(Idle { register: u8(0) })
  expect is_charged_enough(Idle { register: [u32(0); 33] })
  expect is_charged_enough(Idle { register: i128(0) })
}

fn is_tight(sizes: Sizes, room: Room) -> Bool {
  history = History.new(Idle { register: u8(0) }, room.checkpoints, interval: 1)
  history.is_tight(Memory.new(List.filled(sizes.memory, u8(0)), room.pages))
}

test "a budget is tight if it has room for under 10 checkpoints, or under 10 copies of each page" {
  // One more copy of the four pages is held back.
  sizes = Sizes { memory: 1024, machine: 1 }
  expect not is_tight(sizes, Room { pages: 44, checkpoints: 10 })
  expect is_tight(sizes, Room { pages: 44, checkpoints: 9 })
  expect is_tight(sizes, Room { pages: 43, checkpoints: 10 })
}

// For a machine of over 64 bytes, README.md adds it to the memory and doubles the budget.
test "the smallest budget in README.md's table isn't tight" {
  (memory, machine, base) = each((2048, 64, 2048), (1 << 16, 64, 1 << 16), (0, 9000, 18_000))
  sizes = Sizes { memory, machine }
  expect not is_tight(sizes, sizes.room_in(16 * base))
}
