import ./budget { Room, Sizes }
import ./tests/measure { size_in_list }

// A test's machine calls this in each step. Going back resets a machine's registers and bytes, so
// the count is kept in the seal, whose contents no other code and no claim looks at.
pub fn count_step(edit memory: Memory) { reveal memory.seal += 1 }

// How many instructions have really run on this memory, including every replay.
pub fn steps_run(memory: Memory) -> Int { reveal memory.seal }

// A merge only looks at a checkpoint's mark.
fn marked(mark: Size) -> Checkpoint {
  Checkpoint { position: 0, lowest_depth: 0, machine_index: 0, mark }
}

fn numbered(size: Size) -> List<u8> { List.filled_by(size, at => u8(at % 251)) }

test "a page is saved once in a period, however often it's written" {
  var memory = Memory.new(numbered(1024), 4)
  for address in 256..512 { memory.write(address, 0) }
  expect memory.log_size == 1
  _ = memory.begin_period()
  memory.write(300, 1)
  expect memory.log_size == 2
}

test "a write that crosses pages is undone in all of them, even a short last one" {
  var memory = Memory.new(numbered(515), 4)
  memory.write_bytes(255, List.filled(260, u8(255)))
  expect memory.log_size == 3 and memory.bytes[255..].all(byte => byte == 255)
  memory.undo_to(0)
  expect memory.bytes == numbered(515)
}

test "an empty write saves nothing, even at the end of memory" {
  var memory = Memory.new(numbered(256), 4)
  memory.write_bytes(each(0, 256), [])
  expect memory.log_size == 0
}

test "merging frees the newer copy of a page, and its slot is used again" {
  var memory = Memory.new(numbered(512), 4), kept = [marked(0)]
  memory.write(0, 9)
  _ = memory.begin_period()
  memory.write(1, 9)
  memory.merge(edit kept)
  expect memory.log_size == 1
  memory.write(256, 9)
  expect memory.log_size == 2 and memory.pool.size == 512
  memory.undo_to(0)
  expect memory.bytes == numbered(512)
}

test "a page that the start had before it was undone is kept by the next merge" {
  var memory = Memory.new(numbered(512), 4), kept = [marked(0)]
  for _ in 0..2 {
    memory.write(0, 9)
    memory.merge(edit kept)
    memory.undo_to(0)
    expect memory.bytes == numbered(512)
  }
}

const test_size = 1000

type Address = Int where 0 <= it < test_size
type Action = write(Address, u8) | fill(Address, Address, u8) | mark | undo(u8) | forget(u8)
type Snapshot { mark: Size, bytes: List<u8> }

test "undoing agrees with whole copies of the memory" (actions: List<Action>) {
  var model = numbered(test_size), memory = Memory.new(model, 4 * actions.size)
  var snapshots: List<Snapshot> = [Snapshot { mark: 0, bytes: model }]
  for action in actions {
    match action {
      :write(address, byte) => {
        memory.write(address, byte)
        model[address] = byte
      }
      :fill(a, b, byte) => {
        memory.write_bytes(min(a, b), List.filled((a - b).abs(), byte))
        model[min(a, b)..max(a, b)].fill(byte)
      }
      :mark => snapshots.push(Snapshot { mark: memory.begin_period(), bytes: model })
      :undo(pick) => {
        index = Int(pick) % snapshots.size
        memory.undo_to(snapshots[index].mark)
        model = snapshots[index].bytes
        snapshots.truncate(index + 1)
      }
      :forget(pick) => if snapshots.size > 1 {
        snapshots.remove(1 + Int(pick) % (snapshots.size - 1))
        var kept = snapshots.map(snapshot => marked(snapshot.mark))
        memory.merge(edit kept)
        for index, checkpoint in kept { snapshots[index].mark = checkpoint.mark }
      }
    }

    expect memory.bytes == model
  }

  for snapshot in reverse snapshots {
    memory.undo_to(snapshot.mark)
    expect memory.bytes == snapshot.bytes
  }
}

test "the budget is charged what a full log really takes" {
  var memory = Memory.new(numbered(1024), 40)
  for _ in 0..10 {
    memory.write_bytes(0, numbered(1024))
    _ = memory.begin_period()
  }

  real = memory.pool.size
    + memory.entries.size * size_in_list(memory.entries[0])
    + memory.stamps.size * size_in_list(memory.stamps[0])
  expect real == Sizes { memory: 1024, machine: 0 }.cost(Room { pages: 40, checkpoints: 0 })
}
