// Records and changes a million inputs in a hundred million positions, which takes a built program.
import rewind { Engine }
import ../fixtures/counter { Counter }
import ../fixtures/sizes { input_cost, page_size, zeros }

const input_count = 1_000_000

// The inputs leave a megabyte for history, which has to be thinned to fit.
const budget = input_count * input_cost + 1_000_000

const end = 100_000_000
const last_total = 2_524_500_000

fn new_engine(interval: Size) -> Engine<Counter> {
  Engine.new(Counter {}, zeros(2 * page_size), budget, interval, input_count)
}

fn send(edit engine: Engine<Counter>, value: u64) {
  sent = engine.send(value)
  if sent is not :accepted { panic("an input at {engine.position} was refused as {sent}") }
}

fn change(edit engine: Engine<Counter>, position: Size, value: u64) {
  answer = engine.change_input(position, value)
  if answer is not :changed(:arrived) { panic("a change at {position} gave {answer}") }
}

fn check(engine: Engine<Counter>, position: Size, total: Int) {
  if engine.position != position or engine.machine.total != total {
    panic("{engine.machine.total} at {engine.position} should be {total} at {position}")
  }
}

// A round takes some 30 µs. If a move went through all the inputs, it would take milliseconds.
fn time_short_moves(edit engine: Engine<Counter>) {
  var quickest = 1s
  for _ in 0..1000 {
    start = Clock.monotonic()
    engine.step_back()
    _ = engine.run_back_to_breakpoint((_, _) => true)
    engine.run(2)
    quickest = min(quickest, Clock.monotonic() - start)
  }

  Console.print("three short moves at {engine.position}: {quickest}")
  if quickest > 500us { panic("short moves are slow") }
}

// This takes under a second. If a change went through all the inputs, it would take minutes.
fn time_changes(edit engine: Engine<Counter>) {
  start = Clock.monotonic()
  engine.go_to(0)
  for count in 0..input_count { change(edit engine, 100 * count, 2) }
  engine.go_to(end)
  check(engine, end, 198_000_000)

  // These have been taken, so each is replayed. The last one replays the whole run.
  for count in 1..=1000 { change(edit engine, end - 100 * count, 3) }
  change(edit engine, 0, 3)
  check(engine, end, 198_000_000 + 1001 * 99)

  elapsed = Clock.monotonic() - start
  Console.print("changing every input: {elapsed}")
  if elapsed > 5s { panic("changes are slow") }
}

fn main() {
  var engine = new_engine(10_000)
  for count in 0..input_count {
    send(edit engine, u64(1 + count % 50))
    engine.run(99)
  }

  check(engine, end, last_total)
  time_short_moves(edit engine)
  engine.go_to(end / 2)
  check(engine, end / 2, 1_262_250_000)
  time_short_moves(edit engine)
  engine.go_to(0)
  engine.go_to(end)
  check(engine, end, last_total)

  var other = new_engine(777)
  for input in engine.inputs() {
    other.go_to(input.position)
    send(edit other, input.value)
  }

  other.go_to(end)
  check(other, end, last_total)
  time_changes(edit engine)
}
