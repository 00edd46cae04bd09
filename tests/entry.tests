import rewind { Engine, Machine, Memory, Stop }
import ../fixtures/sizes { page_size, zeros }
import ../memory { count_step, steps_run }

// Its memory is a script, in which "(" is a call, ")" is a return, and "." is anything else.
data Caller { at: Size = 0, end: Size, depth: Int = 0 }

Caller is Machine {
  fn step(edit self, edit memory: Memory) {
    count_step(edit memory)
    @depth += Int(memory.bytes[@at] == '(') - Int(memory.bytes[@at] == ')')
    @at += 1
  }

  fn take_sent_input(edit self, input: u64, edit _memory: Memory) {
    @depth += Int(input == '(') - Int(input == ')')
  }

  fn is_halted(self) -> Bool { @at == @end }
  fn call_depth(self) -> Int { @depth }
  fn size_in_bytes(self) -> Size { 24 }
}

// Runs a whole script. The budgets have room for anything from two checkpoints to all of them.
fn finished(script: Str) -> Engine<Caller> {
  budget = each(1300, 3000, 10_000, 1 << 20)
  var engine = Engine.new(Caller { end: script.size }, copy script.bytes, budget, each(1, 3, 1000))
  engine.run(script.size)
  engine
}

fn entry_of(script: Str) -> (Int, Stop) {
  var engine = finished(script)
  stop = engine.run_back_to_entry()
  (engine.machine.at, stop)
}

test "calls that have returned are passed over" {
  expect entry_of("..(.(.()).().") == (3, :arrived)
}

test "an earlier call at the same depth isn't this one" {
  expect entry_of("(..)(..") == (5, :arrived)
}

test "under recursion, it's the innermost call" { expect entry_of("(.(.(.(.).") == (5, :arrived) }
test "at an entry, it stays put" { expect entry_of("(..(") == (4, :arrived) }
test "a call in the first instruction is found" { expect entry_of("(.....") == (1, :arrived) }

test "the outermost function goes to the start" {
  expect entry_of(each("", ".(.).")) == (0, :start)
}

test "a function that was entered before the start does too" {
  expect entry_of(".)..") == (0, :start)
}

test "a call is found after its checkpoint has been merged" {
  expect entry_of("(" + ".".repeat(100) + ")(" + "(.)".repeat(100)) == (103, :arrived)
}

test "a return and a call are seen when they're two inputs in a row" {
  var engine = Engine.new(Caller { end: 5 }, copy "(....".bytes, 1 << 20, each(1, 3, 1000), 2)
  engine.run(3)
  expect engine.send(')') == :accepted and engine.send('(') == :accepted
  engine.run(2)
  expect engine.run_back_to_entry() == :arrived and engine.position == 5
}

test "a return that has been undone is forgotten" {
  var engine = finished("(......)")
  engine.go_to(7)
  expect engine.run_back_to_entry() == :arrived and engine.position == 1
}

test "stepping back from each entry walks up the stack" {
  var engine = finished(".(.()(..(."), entries = List<Int>()
  while engine.run_back_to_entry() is :arrived {
    entries.push(engine.position)
    engine.step_back()
  }

  expect entries == [9, 6, 2]
}

test "going to the entry twice stays there, even if the depth had dipped below the start's" {
  var engine = finished(".)(")
  for _ in 0..2 {
    expect engine.run_back_to_entry() == :arrived and engine.position == 3
  }
}

test "only the gap that has the call is replayed, however long ago that was" {
  script = ".".repeat(23) + "(" + "(.)".repeat(300)
  var engine = Engine.new(Caller { end: script.size }, copy script.bytes, 1 << 20, 10)
  engine.run(script.size)
  expect engine.run_back_to_entry() == :arrived and engine.position == 24

  // The search goes from 20 to 29, and the replay from 20 to 24.
  expect steps_run(engine.memory) == script.size + 9 + 4
}

// Its call depth can change by more than one in an instruction.
data Leaper { at: Size = 0 }

const leaper_depths = [0, 0, 2, 2, 1, 1, 4, 2, 2]

Leaper is Machine {
  fn step(edit self, edit _memory: Memory) { @at += 1 }
  fn is_halted(self) -> Bool { false }
  fn call_depth(self) -> Int { leaper_depths[@at] }
  fn size_in_bytes(self) -> Size { 8 }
}

test "an instruction that makes several calls is the entry of them all" {
  var engine = Engine.new(Leaper {}, zeros(page_size), 1 << 20, each(1, 3, 10_000))
  engine.run(8)
  from = each(1..=8)
  engine.go_to(from)
  stop = engine.run_back_to_entry()
  expect (stop, engine.position) == match from {
    6..=8 => (Stop.arrived, 6)
    2..=5 => (Stop.arrived, 2)
    else => (Stop.start, 0)
  }
}
