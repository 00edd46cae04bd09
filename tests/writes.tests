// What a write costs, and which writes and moves are out of range.
import rewind { Engine, Machine, Memory }
import sim
import tasks
import ../fixtures/sizes { page_size, zeros }

// A store is one byte by `write`, or any number by `write_bytes`.
type Store = byte | bytes(u8)

// Stores zeros at `address` in every instruction.
data Eraser { address: i32, store: Store }

Eraser is Machine {
  fn step(edit self, edit memory: Memory) {
    match @store {
      :byte => memory.write(@address, 0)
      :bytes(count) => memory.write_bytes(@address, List.filled(count, u8(0)))
    }
  }

  fn is_halted(self) -> Bool { false }
  fn call_depth(self) -> Int { 0 }
  fn size_in_bytes(self) -> Size { 16 }
}

fn history_sizes(machine: Eraser) -> List<Int> {
  var engine = Engine.new(machine, zeros(2 * page_size), 1 << 20, 10), sizes = List<Int>()
  for position in [0, 1, 9, 10, 11] {
    engine.go_to(position)
    sizes.push(engine.history_size())
  }

  sizes
}

test "a write saves each of its pages once in an interval, even if it changes nothing" {
  expect history_sizes(Eraser { address: 0, store: :byte }) == [64, 336, 336, 384, 656]
  expect history_sizes(Eraser { address: 255, store: :bytes(2) }) == [64, 608, 608, 656, 1200]
}

type Move = run(Int) | go_to(Int)

// Whether a machine with one page of memory panics in this move.
fn panics(machine: Eraser, move: Move) -> Bool {
  sim.allow_panics(1)
  tasks.isolated(() => {
    var engine = Engine.new(machine, zeros(page_size), 1 << 20)
    match move {
      :run(count) => engine.run(count)
      :go_to(target) => engine.go_to(target)
    }

    false
  }) catch tasks.StopReport(report) {
    report.reason is :panic
  }
}

test "a write may reach the last byte of memory" {
  machine = each(Eraser { address: 255, store: :byte }, Eraser { address: 254, store: :bytes(2) })
  var engine = Engine.new(machine, List.filled(256, u8(9)), 1 << 20)
  expect engine.step() and engine.memory.bytes[255] == 0
}

test "a write outside memory ends the program" {
  (address, store) =
    each((256, Store.byte), (-1, Store.byte), (255, Store.bytes(2)), (257, Store.bytes(0)))

  expect panics(Eraser { address: i32(address), store }, :run(1))
}

test "a count or a target that's out of range ends the program" {
  too_far = (1 << 56) + 1
  move = each(Move.run(-1), Move.run(too_far), Move.go_to(too_far))
  expect panics(Eraser { address: 0, store: :byte }, move)
}
