// Times running forward, which mustn't keep paying for the history that has been kept.
import bytes
import random
import rewind { Engine, Machine, Memory }
import ../fixtures/sizes { page_size, smallest_budget, zeros }

// Instruction k stores k mod 256 in byte 0. But after the first `delay` instructions, it goes once
// through `pages` pages, and stores it in the first byte of each.
data Clearer { pages: u32, delay: u32 = 0, count: Int = 0 }

Clearer is Machine {
  inline fn step(edit self, edit memory: Memory) {
    page = @count - @delay
    @count += 1
    memory.write(if 0 <= page < @pages { page * page_size } else { 0 }, u8.wrap(@count))
  }

  fn is_halted(self) -> Bool { false }
  fn call_depth(self) -> Int { 0 }
  fn size_in_bytes(self) -> Size { bytes.memory_size(self) else panic("it can be measured") }
}

// Instruction k stores one byte of the video RAM, which says how often it has been filled.
data Painter<n> { count: Int = 0, video: [u8; n] = [0; n] }

Painter<n> is Machine {
  inline fn step(edit self, edit _memory: Memory) {
    @video[@count % n] = u8.wrap(1 + @count / n)
    @count += 1
  }

  fn is_halted(self) -> Bool { false }
  fn call_depth(self) -> Int { 0 }
  fn size_in_bytes(self) -> Size { bytes.memory_size(self) else panic("it can be measured") }
}

fn time_run<M: Machine>(
  machine: M,
  memory_size: Size,
  budget: Size,
  count: Size,
  interval: Size = 10_000,
) -> Duration {
  var engine = Engine.new(machine, zeros(memory_size), budget, interval) catch refusal {
    panic("{refusal}")
  }

  start = Clock.monotonic()
  engine.run(count)
  Clock.monotonic() - start
}

// Other programs can slow any one run, so this tries up to five times.
fn check_time(what: Str, run: fn() -> Duration, limit: fn() -> Duration) {
  for _ in 0..5 {
    (elapsed, allowed) = (run(), limit())
    Console.print("{what}: {elapsed}, where {allowed} is allowed")
    if elapsed <= allowed { return }
  }

  panic("running forward is slow")
}

fn compare_budgets(pages: u32, memory_size: Size, count: Size, tight: Size, roomy: Size) {
  check_time(
    "running {count} with {pages} pages written and a budget of {tight}",
    () => time_run(Clearer { pages }, memory_size, tight, count),
    () => time_run(Clearer { pages }, memory_size, roomy, count) * 3,
  )
}

// A budget at or near the smallest is about as quick as one that's only a few percent more.
fn check_tight_budgets() {
  small = smallest_budget(Clearer { pages: 0 }, 64 << 20)
  roomy = 150_000_000  // This is 4% more.
  compare_budgets(1 << 17, 64 << 20, 100_000_000, tight: small, roomy: roomy)
  compare_budgets(1 << 18, 64 << 20, 100_000_000, tight: small, roomy: roomy)
  compare_budgets(1 << 18, 64 << 20, 100_000_000, tight: small + (64 << 10), roomy: roomy)

  large = smallest_budget(Clearer { pages: 0 }, 256 << 20)
  advised = (256 << 20) * 22 / 10  // README.md's 2.2 times the memory is 2% more.
  compare_budgets(1 << 20, 256 << 20, 100_000_000, tight: large, roomy: advised)
  compare_budgets(1 << 20, 256 << 20, 1_000_000_000, tight: large, roomy: advised)
}

fn check_smallest_budget() {
  machine = Clearer { pages: 1 << 20 }
  smallest = smallest_budget(machine, 256 << 20)
  var engine = Engine.new(machine, zeros(256 << 20), smallest)
  engine.run(100_000_000)
  if engine.memory.bytes[page_size] != 2 { panic("the second page wasn't written") }
  engine.step_back()
  if engine.memory.bytes[0] != 255 { panic("the step back went astray") }
  engine.go_to(0)
  if engine.memory.bytes.any(byte => byte != 0) { panic("the start wasn't restored") }

  _ = Engine.new(machine, zeros(256 << 20), smallest - 1) catch _ { return }
  panic("a budget below the smallest was accepted")
}

// Pages that were written long ago cost nothing more, however many they are, whenever they were
// written and whatever the budget. So a run takes about as long as its busy and quiet parts alone.
fn check_old_pages() {
  (memory_size, count, interval) = (16 << 20, 4_000_000, 100)
  smallest = smallest_budget(Clearer { pages: 0 }, memory_size)
  var rng = random.new(1)
  for spare_bits in 8..=26 {
    for _ in 0..8 {
      budget = smallest + rng.below(1 << spare_bits)
      pages = u32(65_536 - rng.below(1 << rng.below(17)))
      delay = u32(rng.below(1 << rng.below(22)))
      check_time(
        "{pages} pages written after {delay}, with a budget of {budget}",
        () => time_run(Clearer { pages, delay }, memory_size, budget, count, interval),
        () => {
          busy = time_run(Clearer { pages }, memory_size, 4 * smallest, pages, interval)
          quiet = time_run(Clearer { pages: 0 }, memory_size, budget, count, interval)
          (busy + quiet) * 3
        },
      )
    }
  }
}

fn check_large_machine(budget: Size) {
  check_time(
    "a machine of 1 MiB, with a budget of {budget}",
    () => time_run(Painter<1_048_576> {}, 64 << 10, budget, 100_000_000),
    () => 5s,
  )

  var engine = Engine.new(Painter<1_048_576> {}, zeros(64 << 10), budget)
  engine.run(100_000_000)
  if engine.machine.video[0] != 96 { panic("the run went astray") }
  engine.go_to(50_000_000)
  if engine.machine.video[0] != 48 { panic("the move back went astray") }
}

// Copies a machine `count` times, into each place in turn that a budget has room for.
fn time_copies<n>(machine: Painter<n>, budget: Size, count: Size) -> Duration {
  var copies = List<Painter<n>>()
  room = budget / n
  copies.reserve_exact(room)
  start = Clock.monotonic()
  for at in 0..count {
    if at < room { copies.push(machine) } else { copies[at % room] = machine }
  }

  elapsed = Clock.monotonic() - start
  if copies.any(each_copy => each_copy.count != machine.count) { panic("a copy went astray") }
  elapsed
}

// Whatever the machine's size and the budget, a checkpoint costs about as much as a copy.
fn check_checkpoint_cost<n>(machine: Painter<n>) {
  count = (1 << 30) / n
  for times in [3, 5, 8, 16, 32, 64, 128, 256] {
    check_time(
      "{count} checkpoints of {n} bytes, with a budget of {times} times that",
      () => time_run(machine, 0, times * n, count, interval: 1),
      () => time_copies(machine, times * n, count) * 4,
    )
  }
}

fn main() {
  check_checkpoint_cost(Painter<32_768> {})
  check_checkpoint_cost(Painter<200_000> {})
  check_checkpoint_cost(Painter<1_048_576> {})

  // These are README.md's budgets of 16 and 64 for that machine and its memory, rounded up.
  check_large_machine(36_000_000)
  check_large_machine(144_000_000)

  check_old_pages()
  check_tight_budgets()
  check_smallest_budget()
}
