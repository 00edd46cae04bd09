// A machine for tests of the budget.
import rewind { Machine, Memory }
import ../memory { count_step }

// Writes to each of its first `pages` pages in every step, which is the worst case for the budget.
// With a `pause`, it only does so for `burst` steps at a time, and then writes nothing for that
// many. It asks to be charged `size` bytes, so it can stand in for a larger machine.
pub data Sweeper { pages: Size, count: Int = 0, size: u32 = 16, burst: Size = 1, pause: Size = 0 }

pub Sweeper is Machine {
  fn step(edit self, edit memory: Memory) {
    count_step(edit memory)
    is_writing = @count % (@burst + @pause) < @burst
    @count += 1
    if is_writing {
      for page in 0..@pages { memory.write(page * 256, u8.wrap(@count)) }
    }
  }

  fn is_halted(self) -> Bool { false }
  fn call_depth(self) -> Int { 0 }
  fn size_in_bytes(self) -> Size { @size }
}

pub fn zeros(pages: Size) -> List<u8> { List.filled(pages * 256, u8(0)) }
