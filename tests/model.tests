// Compares the engine with a list of every state, through generated moves and inputs.
import rewind { Engine, Input, SendResult, Stop }
import ../fixtures/sizes { input_cost, smallest_budget }
import ../memory { steps_run }
import ./scrambler { Scrambler, State, every_state, first_state, quit }

const steps = 200

// Some are past the halt.
type Position = Int where 0 <= it <= steps + 20

type BeforeStart = Int where it < 0

// A breakpoint is hit at about one position in this many.
type Rarity = Int where 1 <= it <= 300

// The input to change. A position that's drawn seldom has one, so `listed` picks from the list.
type Choice = at(Position) | listed(u8)

fn position_of(choice: Choice, inputs: [Input]) -> Int {
  match choice {
    :at(position) => position
    :listed(_) if inputs.is_empty() => 0
    :listed(index) => inputs[index % inputs.size].position
  }
}

type Move =
  | step
  | step_back
  | run(Position)
  | go_to(Position)
  | go_before_start(BeforeStart)
  | run_to_breakpoint(Position, Rarity)
  | run_back_to_breakpoint(Rarity)
  | run_back_to_entry
  | send(u64)
  | change_input(Choice, u64)
  | forget_future

// Moves that are drawn alone seldom get an input accepted, or several close together.
type Pause = Int where 0 <= it <= 12
type Turn = move(Move) | play(Pause, u64) | play_instead(u64)

fn moves_in(turn: Turn) -> List<Move> {
  match turn {
    :move(move) => [move]
    :play(pause, value) => [:run(pause), :send(value)]
    :play_instead(value) => [:forget_future, :send(value)]
  }
}

type MemorySize = Int where 0 <= it <= 1500
type Interval = Int where 1 <= it <= 20

// It's more than two saved pages and less than a further checkpoint, so the room for each varies.
const spare_unit = 700

// How many of those the budget is above the smallest. Most of these make the engine thin its
// history.
type Spare = Int where 0 <= it <= 30
type MaxInputs = Int where 0 <= it <= 30

type Setup {
  seed: u64,
  memory_size: MemorySize,
  interval: Interval,
  spare: Spare,
  max_inputs: MaxInputs,
}

table send_result(is_in_past: Bool, has_halted: Bool, is_full: Bool) -> SendResult {
  true  | _     | _     => :before_present
  false | true  | _     => :halted
  false | false | true  => :full
  false | false | false => :accepted
}

fn is_hit(machine: Scrambler, bytes: [u8], rarity: Rarity) -> Bool {
  (Int(machine.register >> 33) + (bytes.last() else 0)) % rarity == 0
}

fn hits(states: [State], rarity: Rarity) -> List<Int> {
  List
    .filled_by(states.size, at => at)
    .filter(at => is_hit(states[at].machine, states[at].bytes, rarity))
}

// Keeps a stack of the positions at which the calls that haven't returned were entered.
fn entry(states: [State], position: Int) -> Int? {
  var entries = List<Int>()
  for at in 1..=position {
    change = states[at].machine.depth - states[at - 1].machine.depth
    if change > 0 { entries.push(at) }
    for _ in 0..-change { entries.pop() }
  }

  entries.last()
}

fn forward(target: Int, end: Int) -> (Int, Stop) {
  if target <= end { (target, :arrived) } else { (end, :halted) }
}

// The most instructions that a move from `before` to `after` may run, given the checkpoints that
// there were. A search may go through its part of history once, before the replay.
fn most_steps(move: Move, before: Int, after: Int, checkpoints: [Size], inputs: [Input]) -> Int {
  match move {
    :change_input(choice, _) => {
      position = position_of(choice, inputs)
      was_taken = position < before and inputs.any(input => input.position == position)
      if was_taken { after - gap_start(position, checkpoints) } else { 0 }
    }
    :run_back_to_breakpoint(_) => before + after - 2 * gap_start(after, checkpoints)
    :run_back_to_entry if after == 0 => 0
    :run_back_to_entry => {
      call = after - 1
      gap_end = checkpoints.filter(at => at > call).min() else before
      gap_end + after - 2 * gap_start(call, checkpoints)
    }
    else => after - if after < before { gap_start(after, checkpoints) } else { before }
  }
}

fn gap_start(position: Int, checkpoints: [Size]) -> Int {
  checkpoints.filter(at => at <= position).max() else panic("the start has a checkpoint")
}

fn check_moves(setup: Setup, moves: [Move]) {
  first = first_state(setup.seed, setup.memory_size, steps)
  var states = every_state(first), inputs = List<Input>(), present = 0
  budget = smallest_budget(first.machine, setup.memory_size)
    + setup.spare * spare_unit
    + setup.max_inputs * input_cost
  var engine = Engine.new(first.machine, first.bytes, budget, setup.interval, setup.max_inputs)
  for move in moves {
    before = engine.position
    end = states.size - 1
    checkpoints = engine.checkpoints()
    steps_before = steps_run(engine.memory)
    match move {
      :step => {
        expect engine.step() == (before < end)
        expect engine.position == min(before + 1, end)
      }
      :step_back => {
        expect engine.step_back() == (before > 0)
        expect engine.position == max(before - 1, 0)
      }
      :run(count) => {
        stop = engine.run(count)
        expect (engine.position, stop) == forward(before + count, end)
      }
      :go_to(target) => {
        stop = engine.go_to(target)
        expect (engine.position, stop) == forward(target, end)
      }
      :go_before_start(target) => expect engine.go_to(target) == :start and engine.position == 0
      :run_to_breakpoint(limit, rarity) => {
        stop = engine.run_to_breakpoint(limit, (cpu, memory) => is_hit(cpu, memory.bytes, rarity))
        next = hits(states, rarity).filter(at => before < at <= before + limit).min()
        expect (engine.position, stop)
          == if next is some(at) { (at, Stop.breakpoint) } else { forward(before + limit, end) }
      }
      :run_back_to_breakpoint(rarity) => {
        stop = engine.run_back_to_breakpoint((cpu, memory) => is_hit(cpu, memory.bytes, rarity))
        last = hits(states, rarity).filter(at => at < before).max()
        expect (engine.position, stop)
          == if last is some(at) { (at, Stop.breakpoint) } else { (0, Stop.start) }
      }
      :run_back_to_entry => {
        stop = engine.run_back_to_entry()
        expect (engine.position, stop)
          == if entry(states, before) is some(at) { (at, Stop.arrived) } else { (0, Stop.start) }
      }
      :send(value) => {
        expected = send_result(before < present, before == end, inputs.size == setup.max_inputs)
        expect engine.send(value) == expected
        expect engine.position == before + Int(expected is :accepted)
        if expected is :accepted { inputs.push(Input { position: before, value }) }
        states = every_state(first, inputs)
      }
      :change_input(choice, value) => {
        position = position_of(choice, inputs)
        answer = engine.change_input(position, value)
        if inputs.find_where(input => input.position == position) is some(index) {
          inputs[index].value = value
          states = every_state(first, inputs)
          expect answer is :changed(stop)
            and (engine.position, stop) == forward(before, states.size - 1)
        } else {
          expect answer == :no_input
          expect engine.position == before and engine.checkpoints() == checkpoints
        }
      }
      :forget_future => {
        engine.forget_future()
        expect engine.position == before
        present = before
        inputs.retain(input => input.position < before)
        states = every_state(first, inputs)
      }
    }

    present = max(present, engine.position)
    expect engine.present == present and engine.inputs() == inputs
    expect engine.machine == states[engine.position].machine
    expect engine.memory.bytes == states[engine.position].bytes
    expect engine.history_size() <= budget
    expect steps_run(engine.memory) - steps_before
      <= most_steps(move, before, engine.position, checkpoints, inputs)
    expect engine.checkpoints().last() == engine.position / setup.interval * setup.interval
  }

  engine.go_to(0)
  expect engine.machine == first.machine and engine.memory.bytes == first.bytes

  // The list gives the same run in an engine with another budget and interval. A change may have
  // left some of it beyond the halt.
  last = min(present, states.size - 1)
  var other = Engine.new(first.machine, first.bytes, 100_000, 21 - setup.interval, inputs.size)
  for input in engine.inputs() {
    expect other.go_to(input.position) == forward(input.position, last).1
    expect other.send(input.value) == if input.position < last { :accepted } else { :halted }
  }

  other.go_to(present)
  expect other.machine == states[last].machine and other.memory.bytes == states[last].bytes
}

test "every move ends where the plain version does" (setup: Setup, moves: List<Move>) {
  check_moves(setup, moves)
}

test "that's so after many inputs too" (setup: Setup, turns: List<Turn>, moves: List<Move>) {
  check_moves(setup, turns.flat_map(moves_in) + moves)
}

// A reader of a bug report changes one of its keys, and then makes some move.
type Key = value(u64) | quit
type Trial { index: u8, key: Key, move: Move }

fn moves_in_trial(trial: Trial) -> List<Move> {
  value = if trial.key is :value(drawn) { drawn } else { quit }
  [:change_input(:listed(trial.index), value), trial.move]
}

test "that's so when changes move the halt" (setup: Setup, turns: List<Turn>, trials: List<Trial>) {
  check_moves(setup, turns.flat_map(moves_in) + trials.flat_map(moves_in_trial))
}
