// Times the engine on a machine that does very little, so that the engine's own cost shows.
//
// Arguments: the memory's size in KiB, the budget in KiB, and the number of instructions.
import rewind { Engine, Machine, Memory }

// Where the machine stores: all in one page, from one end of memory to the other, or at random.
type Pattern = local | sweep | scatter

// Every eighth instruction stores a byte. The only call is at position 1,000, and never returns.
data Cpu { pattern: Pattern, mask: Int, count: Int = 0, value: u64 = 1 }

// Returns the address to store at, if there is one.
inline fn Cpu.execute(edit self, bytes: [u8]) -> Int? {
  @count += 1
  @value = @value *% 6364136223846793005 +% u64(bytes[@count & 255]) +% 1
  if @count & 7 != 0 { return none }
  match @pattern {
    :local => (@count >> 3) & 255
    :sweep => (@count >> 3) & @mask
    :scatter => Int(@value >> 32) & @mask
  }
}

Cpu is Machine {
  inline fn step(edit self, edit memory: Memory) {
    if @execute(memory.bytes) is some(address) { memory.write(address, u8.wrap(@value >> 24)) }
  }

  fn is_halted(self) -> Bool { false }
  fn call_depth(self) -> Int { Int(@count >= 1000) }
  fn size_in_bytes(self) -> Size { 32 }
}

fn run_bare(edit cpu: Cpu, edit bytes: [u8], steps: Int) {
  for _ in 0..steps {
    if cpu.execute(bytes) is some(address) { bytes[address] = u8.wrap(cpu.value >> 24) }
  }
}

fn report(what: Str, count: Int, work: fn()) {
  start = Clock.monotonic()
  work()
  nanos = (Clock.monotonic() - start).float_seconds() * 1e9 / F64(count)
  Console.print("  {what.pad_end(34)}{nanos.to_fixed(2).pad_start(16)} ns")
}

fn measure(pattern: Pattern, memory_size: Size, budget: Size, steps: Size) {
  Console.print(pattern.name)
  first = Cpu { pattern, mask: memory_size - 1 }
  var cpu = copy first, bytes = List.filled(memory_size, u8(0))
  var engine = Engine.new(first, bytes, budget)
  report("an instruction, with no engine", steps, () => run_bare(edit cpu, edit bytes, steps))
  report("an instruction, recorded", steps, () => engine.run(steps))
  Console.print("  {engine.checkpoints().size} checkpoints in {engine.history_size()} bytes")

  report("a step back", 20_000, () => for _ in 0..20_000 { engine.step_back() })
  report("a jump back, by a half", 1, () => engine.go_to(steps / 2))
  engine.go_to(steps)
  if engine.machine != cpu or engine.memory.bytes != bytes { panic("the replay went astray") }

  report("an instruction, searched backward", steps / 2, () => {
    _ = engine.run_back_to_breakpoint((machine, _) => machine.count == steps / 2)
  })

  report("back to an entry near the start", 1, () => engine.run_back_to_entry())
  if engine.position != 1000 { panic("the entry wasn't found") }
  engine.go_to(0)
  if engine.memory.bytes.any(byte => byte != 0) { panic("the start wasn't restored") }
}

fn main() -> u8 {
  numbers = Env.args().map(arg => arg.to_int())
  if numbers is [some(memory), some(budget), some(steps)]
      and 0 < memory <= 1 << 22
      and memory.is_power_of_two()
      and 0 < budget <= 1 << 30
      and 2000 <= steps <= 1 << 50 {
    for pattern in Pattern.all { measure(pattern, memory << 10, budget << 10, steps) }
    return 0
  }

  Log.line("usage: bench MEMORY_KIB BUDGET_KIB STEPS (a power of two, any size, at least 2000)")
  2
}
