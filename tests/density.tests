// Checks README.md's table of how much a move back replays, at each budget that it lists. An
// interval is one instruction here, since thinning only depends on the number of intervals.
import rewind { Engine, Interval, Machine, Memory }
import ../fixtures/limits { Limit }
import ../fixtures/sizes { page_size, smallest_budget, zeros }
import ../fixtures/sweeper { Habit, Sweeper }
import ../memory { count_step, steps_run }

// A Sweeper whose steps are counted, as `steps_run` needs.
data Counted { sweeper: Sweeper }

Counted is Machine {
  fn step(edit self, edit memory: Memory) {
    count_step(edit memory)
    @sweeper.step(edit memory)
  }

  fn is_halted(self) -> Bool { false }
  fn call_depth(self) -> Int { 0 }
  fn size_in_bytes(self) -> Size { @sweeper.size }
}

fn counted_engine(sweeper: Sweeper, budget: Size, interval: Interval = 1) -> Engine<Counted> {
  Engine.new(Counted { sweeper }, zeros(sweeper.pages * page_size), budget, interval)
}

// These aren't README.md's limits for a walk, which hold after a run of any length, and which
// test/replay.stet checks. They're the tighter ones that a walk keeps to after a run of exactly the
// limit's length, on a machine that rewrites all its memory. They'd show a slip that those miss.
table tighter_walk(limit: Limit) -> Int {
  :short_16 => 10
  :short_32 => 5
  :short_64 => 3
  :long_16  => 30  // This one is the same as README.md's.
  :long_32  => 7
  :long_64  => 4
}

// README.md's size for a machine and its memory.
fn base_size(machine: Sweeper, memory_size: Size) -> Int {
  memory = memory_size.round_up(page_size)
  if machine.size <= 64 { max(memory, 2048) } else { 2 * (memory + max(machine.size, 1024)) }
}

fn engine_for(
  limit: Limit,
  memory_size: Size,
  machine_size: Size,
  habit: Habit,
) -> Engine<Counted> {
  sweeper = Sweeper { pages: memory_size.ceil_div(page_size), habit, size: u32(machine_size) }
  budget = limit.times * base_size(sweeper, memory_size)
  Engine.new(Counted { sweeper }, zeros(memory_size), budget, 1)
}

// The worst target in a gap is its last position.
fn is_dense(checkpoints: [Size], furthest: Int, jump: Int) -> Bool {
  every at in 1..checkpoints.size {
    checkpoints[at] - checkpoints[at - 1] <= jump * (furthest - checkpoints[at] + 1)
  }
}

// Checks README.md's limit for one move at every position, and the tighter limit for a walk.
fn check_straight_run(limit: Limit, memory_size: Size, machine_size: Size) {
  var engine = engine_for(limit, memory_size, machine_size, :steady)
  for _ in 0..limit.length {
    engine.step()
    expect is_dense(engine.checkpoints(), engine.position, limit.jump)
  }

  for distance in 1..=20_000 {
    engine.step_back()
    expect is_dense(engine.checkpoints(), limit.length, limit.jump)
    expect steps_run(engine.memory) - limit.length <= tighter_walk(limit) * distance
  }
}

// Gets to the end of the run by going `back + gain` forward and then `back` back, over and over.
fn check_zigzag(
  limit: Limit,
  memory_size: Size,
  machine_size: Size,
  back: Size,
  gain: Size,
  habit: Habit = :steady,
) {
  var engine = engine_for(limit, memory_size, machine_size, habit), furthest = 0
  while engine.position + back + gain <= limit.length {
    for _ in 0..back + gain {
      engine.step()
      furthest = max(furthest, engine.position)
      expect is_dense(engine.checkpoints(), furthest, limit.jump)
    }

    engine.go_to(furthest - back)
  }
}

// A machine of 1,056 bytes leaves the least room for pages.
test "after 20,000 intervals, a move keeps to README.md's limit, and a walk to a tighter one" {
  set_time_limit(120s)
  (pages, size) = each((0, 64), (8, 64), (0, 9000), (8, 100), (32, 1056))
  check_straight_run(each(Limit.short_16, Limit.short_32, Limit.short_64), pages * page_size, size)
}

test "after a million, a move keeps to README.md's limit, and a walk to one at least as tight" {
  set_time_limit(300s)
  check_straight_run(each(Limit.long_16, Limit.long_32, Limit.long_64), 2048, 64)
}

test "a straight run keeps to those limits with a memory whose last page is short" {
  check_straight_run(each(Limit.short_16, Limit.short_32, Limit.short_64), 2049, 64)
}

test "README.md's limit for a move holds after going two steps forward and one back all the way" {
  check_zigzag(Limit.short_16, 2048, 64, back: 1, gain: 1)
}

test "a walk back is within README.md's limit after a run that's shorter than it names" {
  set_time_limit(300s)
  length = each(825_000, 856_000, 1_000_000)
  var engine = engine_for(Limit.long_16, 2048, 64, :steady)
  engine.run(length)
  for _ in 0..20_000 { engine.step_back() }
  expect engine.position == length - 20_000
  expect steps_run(engine.memory) - length <= Limit.long_16.walk * 20_000
}

test "a move back is within README.md's limit for a machine that writes in bursts" {
  var engine = engine_for(Limit.short_16, 2048, 64, :bursts(20, 10))
  engine.run(13_393)
  engine.go_to(13_065)
  expect steps_run(engine.memory) - 13_393 <= Limit.short_16.jump * (13_393 - 13_065 + 1)
}

type ShortLimit = Limit where it.length == 20_000
type Pages = Int where 0 <= it <= 16
type MachineSize = Int where 0 <= it <= 2000

// The memory is `pages` whole pages and `rest` more bytes.
type Setup { limit: ShortLimit, pages: Pages, rest: u8, machine_size: MachineSize }

type Burst = Int where 1 <= it <= 300
type Pause = Int where 0 <= it <= 300
type Rhythm { burst: Burst, pause: Pause }

// A zigzag goes back by up to four times what it gains, which bounds the length of the test.
type Gain = Int where 1 <= it <= 2000
type Times = Int where 0 <= it <= 4

// Of the machines that README.md adds nothing for, one of 64 bytes leaves the least room.
test "a straight run keeps to those limits with any sizes" (setup: Setup) {
  set_time_limit(300s)
  check_straight_run(
    setup.limit,
    setup.pages * page_size + setup.rest,
    each(64, setup.machine_size),
  )
}

test "README.md's limit for a move holds for any zigzag and any bursts" (
  setup: Setup,
  gain: Gain,
  times: Times,
  rhythm: Rhythm,
) {
  set_time_limit(300s)
  memory_size = setup.pages * page_size + setup.rest
  habit = Habit.bursts(rhythm.burst, rhythm.pause)
  check_zigzag(setup.limit, memory_size, each(64, setup.machine_size), gain * times, gain, habit)
}

test "at the smallest budget, a move back is quick as far as the newest checkpoint" {
  sweeper = Sweeper { pages: 4 }
  var engine = counted_engine(sweeper, smallest_budget(sweeper, 4 * page_size), 100)
  engine.run(10_099)
  for _ in 0..99 {
    before = steps_run(engine.memory)
    engine.step_back()
    expect steps_run(engine.memory) - before < 100
  }
}

// This walk replays 98,268 if Spacing ignores that the budget is tight.
test "a tight budget keeps a walk back to the start short" {
  var engine = counted_engine(Sweeper { pages: 8, size: 64 }, 4 * 2048)
  engine.run(1000)
  expect engine.checkpoints() == [0, 999, 1000] and engine.history_size() == 4704
  while engine.step_back() {}
  expect steps_run(engine.memory) - 1000 == 31_930
}

test "a tighter limit for a walk is within README.md's" {
  limit = each(Limit.all)
  expect tighter_walk(limit) <= limit.walk
}
