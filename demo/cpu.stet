// A tiny processor, whose program is in a ROM. Your own emulator goes in its place.
import bytes
import rewind { Machine, Memory }

pub const memory_size = 1 << 16

pub type Register = frames | count | pointer | value

pub type Instruction =
  | set(Register, u16)
  | add(Register, i16)
  | store(Register, Register)  // Writes the first one's low byte at the address in the second.
  | jump_unless_zero(Register, u16)
  | call(u16)
  | leave
  | halt

// A buffer of 64 bytes, and just after it, the player's lives.
const buffer: u16 = 0x1000
pub const lives: u16 = 0x1040

const play: u16 = 9
const clear: u16 = 15

pub const rom: List<Instruction> = [
  // 0: Start with 3 lives, play, change levels, and play again.
  :set(:value, 3),
  :set(:pointer, lives),
  :store(:value, :pointer),
  :call(play),
  :set(:count, 65),  // This is the bug.
  :call(clear),
  :call(play),
  :call(play),
  :halt,

  // 9: Play 2,000 frames, each of which clears the buffer.
  :set(:frames, 2000),
  :set(:count, 64),
  :call(clear),
  :add(:frames, -1),
  :jump_unless_zero(:frames, play + 1),
  :leave,

  // 15: Clear `count` bytes of the buffer.
  :set(:value, 0),
  :set(:pointer, buffer),
  :store(:value, :pointer),
  :add(:pointer, 1),
  :add(:count, -1),
  :jump_unless_zero(:count, clear + 2),
  :leave,
]

// The stack of return addresses grows down from the top of memory.
pub data Cpu { pc: u16 = 0, registers: [u16; 4] = [0; 4], depth: Int = 0 }

pub fn Cpu.register(self, register: Register) -> edit u16 { @registers[Int(register)] }

fn Cpu.stack_top(self) -> Int { memory_size - 2 * @depth }

pub Cpu is Machine {
  inline fn step(edit self, edit memory: Memory) {
    instruction = rom[@pc]
    @pc += 1
    match instruction {
      :set(to, number) => @register(to) = number
      :add(to, number) => @register(to) = @register(to) +% u16.wrap(number)
      :store(from, at) => memory.write(@register(at), u8.wrap(@register(from)))
      :jump_unless_zero(tested, target) => if @register(tested) != 0 { @pc = target }
      :call(target) => {
        @depth += 1
        memory.write_bytes(@stack_top(), @pc.le_bytes())
        @pc = target
      }
      :leave => {
        @pc = memory.bytes.load_le16(@stack_top())
        @depth -= 1
      }
      :halt => panic("a halted machine is never stepped")
    }
  }

  fn is_halted(self) -> Bool { rom[@pc] is :halt }
  fn call_depth(self) -> Int { @depth }
  fn size_in_bytes(self) -> Size { bytes.memory_size(self) else panic("a Cpu can be measured") }
}
