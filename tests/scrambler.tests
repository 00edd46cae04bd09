// A machine for tests, and a plain version of the engine that keeps a whole copy of every state.
import rewind { Input, Machine, Memory }
import ../memory { count_step }

// Each step mixes a byte of memory into its register, and writes where that says. So one byte
// that's restored wrongly soon changes everything.
pub data Scrambler { register: u64, steps_left: Size, depth: Int = 0 }

data Write { address: Int, bytes: List<u8> }

fn Scrambler.execute(edit self, bytes: [u8]) -> Write {
  require @steps_left > 0

  @steps_left -= 1
  loaded = if bytes.is_empty() { 0 } else { bytes[Int(@register >> 40) % bytes.size] }
  @register = (@register +% u64(loaded)) *% 6364136223846793005 +% 1442695040888963407

  // It calls, returns, and sometimes unwinds several calls at once, even past where it began.
  @depth += match (@register >> 59) {
    0..=6 => 1
    7..=10 => -1
    11 => -2
    else => 0
  }

  address = Int(@register >> 36) % (bytes.size + 1)
  size = match (@register >> 30) % 16 {
    0..=5 => 0
    6..=12 => 1
    13 | 14 => 8
    else => 600
  }

  Write { address, bytes: List.filled(min(size, bytes.size - address), u8.wrap(@register >> 20)) }
}

// This input halts the machine within a few steps, so a change can move the end of the run.
pub const quit: u64 = 0xdead_beef

fn Scrambler.mix_in(edit self, input: u64) {
  @register ^= ~input
  if input == quit { @steps_left = min(@steps_left, 1 + Int(@register >> 61)) }
}

pub Scrambler is Machine {
  fn step(edit self, edit memory: Memory) {
    count_step(edit memory)
    write = @execute(memory.bytes)
    if write.bytes is [byte] {
      memory.write(write.address, byte)
    } else {
      memory.write_bytes(write.address, write.bytes)
    }
  }

  // An input is mixed in, and then does all that a step does. So it may call, return or halt.
  fn take_sent_input(edit self, input: u64, edit memory: Memory) {
    @mix_in(input)
    @step(edit memory)
  }

  fn is_halted(self) -> Bool { @steps_left == 0 }
  fn call_depth(self) -> Int { @depth }
  fn size_in_bytes(self) -> Size { 24 }
}

pub data State { machine: Scrambler, bytes: List<u8> }

pub fn first_state(seed: u64, memory_size: Size, steps: Size) -> State {
  State {
    machine: Scrambler { register: seed, steps_left: steps },
    bytes: List.filled_by(memory_size, at => u8(at % 251)),
  }
}

// Returns the state at every position, from the start until the machine halts.
pub fn every_state(first: State, inputs: [Input] = []) -> List<State> {
  var state = first, states: List<State> = [first]
  while state.machine.steps_left > 0 {
    for input in inputs {
      if input.position == states.size - 1 { state.machine.mix_in(input.value) }
    }

    write = state.machine.execute(state.bytes)
    for offset, byte in write.bytes { state.bytes[write.address + offset] = byte }
    states.push(state)
  }

  states
}
