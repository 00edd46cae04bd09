// Checks README.md's table of how much a move back replays, at each budget that it lists. An
// interval is one instruction here, since thinning only depends on the number of intervals.
import rewind { Engine }
import ../memory { steps_run }
import ./sweeper { Sweeper, zeros }

// With a budget of `times` the memory's size, and a run of `length`, one move back replays at most
// `jump` times its distance. Stepping all the way there replays at most `walk` times as much.
// That's from just that length, and test/replay.stet has README.md's limits for a walk from any.
table Row  | times: Size | length: Size | jump: Int | walk: Int {
  short_16 | 16          | 20_000       | 10        | 10
  short_32 | 32          | 20_000       | 2         | 5
  short_64 | 64          | 20_000       | 1         | 3
  long_16  | 16          | 1_000_000    | 40        | 30
  long_32  | 32          | 1_000_000    | 4         | 7
  long_64  | 64          | 1_000_000    | 1         | 4
}

// README.md's size for a machine and its memory.
fn base_size(machine: Sweeper, memory_size: Size) -> Int {
  memory = memory_size.round_up(256)
  if machine.size <= 64 { max(memory, 2048) } else { 2 * (memory + max(machine.size, 1024)) }
}

type Burst = Int where 1 <= it <= 300
type Pause = Int where 0 <= it <= 300

// Without a pause, the machine rewrites all its memory between checkpoints.
type Rhythm { burst: Burst = 1, pause: Pause = 0 }

fn engine_for(row: Row, memory_size: Size, machine_size: Size, rhythm: Rhythm) -> Engine<Sweeper> {
  machine = Sweeper {
    pages: memory_size.ceil_div(256),
    size: u32(machine_size),
    burst: rhythm.burst,
    pause: rhythm.pause,
  }

  budget = row.times * base_size(machine, memory_size)
  Engine.new(machine, List.filled(memory_size, u8(0)), budget, 1)
}

// The worst target in a gap is its last position.
fn is_dense(checkpoints: [Size], furthest: Int, jump: Int) -> Bool {
  every at in 1..checkpoints.size {
    checkpoints[at] - checkpoints[at - 1] <= jump * (furthest - checkpoints[at] + 1)
  }
}

fn check_row(row: Row, memory_size: Size, machine_size: Size) {
  var engine = engine_for(row, memory_size, machine_size, Rhythm {})
  for _ in 0..row.length {
    engine.step()
    expect is_dense(engine.checkpoints(), engine.position, row.jump)
  }

  for distance in 1..=20_000 {
    engine.step_back()
    expect is_dense(engine.checkpoints(), row.length, row.jump)
    expect steps_run(engine.memory) - row.length <= row.walk * distance
  }
}

// Gets to the end of the run by going `back + gain` forward and then `back` back, over and over.
fn check_zigzag(
  row: Row,
  memory_size: Size,
  machine_size: Size,
  back: Size,
  gain: Size,
  rhythm: Rhythm = Rhythm {},
) {
  var engine = engine_for(row, memory_size, machine_size, rhythm), furthest = 0
  while engine.position + back + gain <= row.length {
    for _ in 0..back + gain {
      engine.step()
      furthest = max(furthest, engine.position)
      expect is_dense(engine.checkpoints(), furthest, row.jump)
    }

    engine.go_to(furthest - back)
  }
}

// A machine of 1,056 bytes leaves the least room for pages.
test "after 20,000 intervals, a move back replays no more than README.md says" {
  set_time_limit(120s)
  (pages, size) = each((0, 64), (8, 64), (0, 9000), (8, 100), (32, 1056))
  check_row(each(Row.short_16, Row.short_32, Row.short_64), pages * 256, size)
}

test "after a million intervals, a move back replays no more than README.md says" {
  set_time_limit(300s)
  check_row(each(Row.long_16, Row.long_32, Row.long_64), 2048, 64)
}

test "README.md's table holds for a memory whose last page is short" {
  check_row(each(Row.short_16, Row.short_32, Row.short_64), 2049, 64)
}

test "README.md's limit holds after going two steps forward and one back all the way" {
  check_zigzag(Row.short_16, 2048, 64, back: 1, gain: 1)
}

test "a walk back is within README.md's limit after a run that's shorter than it names" {
  set_time_limit(300s)
  length = each(825_000, 856_000, 1_000_000)
  var engine = Engine.new(Sweeper { pages: 8, size: 64 }, zeros(8), 32_768, 1)
  engine.run(length)
  for _ in 0..20_000 { engine.step_back() }
  expect engine.position == length - 20_000
  expect steps_run(engine.memory) - length <= Row.long_16.walk * 20_000
}

test "a move back is within README.md's limit for a machine that writes in bursts" {
  machine = Sweeper { pages: 8, size: 64, burst: 20, pause: 10 }
  var engine = Engine.new(machine, zeros(8), 32_768, 1)
  engine.run(13_393)
  engine.go_to(13_065)
  expect steps_run(engine.memory) - 13_393 <= 3290
}

type ShortRow = Row where it.length == 20_000
type Pages = Int where 0 <= it <= 16
type MachineSize = Int where 0 <= it <= 2000

// The memory is `pages` whole pages and `rest` more bytes.
type Setup { row: ShortRow, pages: Pages, rest: u8, machine_size: MachineSize }

// A zigzag goes back by up to four times what it gains, which bounds the length of the test.
type Gain = Int where 1 <= it <= 2000
type Times = Int where 0 <= it <= 4

// Of the machines that README.md adds nothing for, one of 64 bytes leaves the least room.
test "README.md's table holds for any sizes" (setup: Setup) {
  set_time_limit(300s)
  check_row(setup.row, setup.pages * 256 + setup.rest, each(64, setup.machine_size))
}

test "README.md's limit holds for any zigzag and any bursts" (
  setup: Setup,
  gain: Gain,
  times: Times,
  rhythm: Rhythm,
) {
  set_time_limit(300s)
  memory_size = setup.pages * 256 + setup.rest
  check_zigzag(setup.row, memory_size, each(64, setup.machine_size), gain * times, gain, rhythm)
}

test "at the smallest budget, a move back is quick as far as the newest checkpoint" {
  var engine = Engine.new(Sweeper { pages: 4 }, zeros(4), 2304, 100)
  engine.run(10_099)
  for _ in 0..99 {
    before = steps_run(engine.memory)
    engine.step_back()
    expect steps_run(engine.memory) - before < 100
  }
}

// This walk replays 98,268 if Spacing ignores that the budget is tight.
test "a tight budget keeps a walk back to the start short" {
  var engine = Engine.new(Sweeper { pages: 8, size: 64 }, zeros(8), 4 * 2048, 1)
  engine.run(1000)
  expect engine.checkpoints() == [0, 999, 1000] and engine.history_size() == 4704
  while engine.step_back() {}
  expect steps_run(engine.memory) - 1000 == 31_930
}
