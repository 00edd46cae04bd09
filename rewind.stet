// Lets a simulated machine step backward.
//
// An Engine runs your machine, and takes a checkpoint at intervals. To reach an earlier
// instruction, it restores the checkpoint before it and runs forward. Old checkpoints are merged as
// needed to keep history within a budget. Inputs are recorded, and each replay takes them again.

pub module

part running, searching

import ./budget as budgets
import ./history { History, checkpoints_stay_right }
import ./machine as machines
import ./memory as memories
import ./plain {
  Script, State, answer_counts, answers, depth_at, depth_counts, halt_ends_run, has_halted,
  is_deterministic, is_on_run, is_running, reaches, reaches_earlier, replay_never_halts, state_at,
  only_writes, step_only_writes, stays_in, step_stays_on_run,
}
import ./recording as recordings { Recording, input_at, none_is_due }

pub trait Machine = machines.Machine
pub type Memory = memories.Memory
pub type BudgetTooSmall = budgets.BudgetTooSmall
pub type Input = recordings.Input

// How many positions there are from one new checkpoint to the next.
pub type Interval = Size where it >= 1

// Where a move can be asked to go. It may be before the start, as in going back 10 from position 5.
pub type Target = Int where it <= 1 << 56

// Why a move ended.
pub type Stop =
  | arrived     // It went as far as it was asked to.
  | breakpoint  // It's at a breakpoint.
  | halted      // The machine halted before either of those.
  | start       // It went back to the start, and found nothing on the way or was to go further.

// Whether an input was accepted, or else the first reason why not. A refusal isn't a failure, since
// one that wasn't caught would end the program.
pub type SendResult =
  | accepted
  | before_present  // The engine has gone back. Go to the present, or forget the future.
  | halted          // The machine has halted.
  | full            // The room for inputs is full.

// Whether an input was changed, or else why not.
pub type ChangeResult =
  | changed(Stop)  // `:arrived` if the engine kept its place, or `:halted` if it fell short.
  | no_input       // No input is recorded at the position that was given.

pub unique type Engine<M: Machine> {
  pub readonly machine: M,
  pub readonly memory: Memory,
  // The number of instructions and inputs since the start, which is 0.
  pub readonly position: Size,
  // The furthest position that has been reached, and not forgotten.
  pub readonly present: Size,
  interval: Interval,
  sizes: budgets.Sizes,
  history: History<M>,
  recording: Recording,
  // For proofs, the registers and memory that the engine was given.
  internal readonly start: ProofOnly<State<M>>,
}
  claim only_writes<M>() and @history.fits(@memory) and @history.newest() <= @position

  // However much has been thinned, position 0 has the registers and memory that the engine was
  // given.
  claim identical(@history.state(0, @memory), @start)
  claim if @position == 0 { identical(@state(), @start) }
  claim every method { identical(@start, old @start) }

  // No move loses an input, or changes its position.
  claim every method except [send, change_input, forget_future] {
    identical(@script(), (old self).script())
  }
  claim @recording.is_at(@position) and @recording.ends_by(@present)

  // The present is the furthest position that has been reached.
  claim @position <= @present
  claim every pub method except [forget_future] { @present == max(old @present, @position) }

  // However it got to this position, it has the registers and memory that a plain run has there.
  claim is_on_run(@script(), @position, @state())
  claim @history.records(@script(), @memory) and @history.knows_depths(@script(), @position + 1)

  // The room never changes, so what `new` claims of it always holds.
  claim every method { @room() == (old self).room() and @sizes == old @sizes }

spec fn Engine.room(self) -> budgets.Room {
  budgets.Room {
    pages: @memory.capacity,
    checkpoints: @history.capacity,
    inputs: @recording.capacity,
  }
}

// The plain run that the claims speak of has that start, and the inputs that are listed.
internal spec fn Engine.script(self) -> Script<M> {
  Script { start: @start, inputs: @recording.inputs }
}

spec fn Engine.state(self) -> State<M> { State { machine: @machine, bytes: @memory.bytes } }

// Wraps a machine whose memory starts as `image`, and stays that size.
//
// History and inputs never take more than `budget` bytes, which are reserved at once. The room for
// `max_inputs` takes 16 bytes for each. What's left has to be a little over twice the memory's
// size, and it takes 16 times or more to keep moves back quick.
pub fn Engine.new(
  machine: M,
  take image: List<u8>,
  budget: Size,
  interval: Interval = 10_000,
  max_inputs: Size = 0,
) -> Engine<M> fails BudgetTooSmall {
  claim if succeeds {
    result.position == 0 and identical(result.start, State { machine, bytes: image })
  }

  claim if succeeds { result.present == 0 and result.inputs().is_empty() }

  // The room that's set aside fits the budget, with the machine and its memory at their full sizes.
  claim if succeeds {
    result.sizes.machine == machine.size_in_bytes()
      and result.sizes.memory == image.size
      and result.room().inputs == max_inputs
      and result.sizes.cost(result.room()) <= budget
  }

  // It's refused only if two checkpoints, two copies of each page and 16 bytes an input don't fit.
  spec needed = budgets.Sizes { memory: (old image).size, machine: machine.size_in_bytes() }.cost(
    budgets.Room { pages: 2 * memories.page_count((old image).size), checkpoints: 2 }
  ) + 16 * max_inputs

  claim fails == (budget < needed)
  claim if fails refusal { refusal.budget == budget and refusal.needed == needed }

  start: ProofOnly<State<M>> = proof_only(State { machine, bytes: image })
  sizes = budgets.Sizes { memory: image.size, machine: machine.size_in_bytes() }
  room = sizes.room_in(budget, max_inputs)
  Engine {
    machine,
    memory: Memory.new(image, room.pages),
    position: 0,
    present: 0,
    interval,
    sizes,
    history: History.new(machine, room.checkpoints, interval),
    recording: Recording.new(room.inputs),
    start,
  }
}

// Records an input and has the machine take it, which moves on by one position.
pub fn Engine.send(edit self, value: u64) -> SendResult {
  // It's refused just for these reasons, and gives the first that applies.
  claim result
    == if old @position < old @present {
      SendResult.before_present
    } else if has_halted(old @machine) {
      SendResult.halted
    } else if (old self).inputs().size >= (old self).room().inputs {
      SendResult.full
    } else {
      SendResult.accepted
    }

  claim if result is not :accepted { identical(self, old self) }
  claim if result is :accepted {
    @inputs() == (old self).inputs() + [Input { position: old @position, value }]
      and @position == old @position + 1
  }

  if @position < @present { return :before_present }
  if @machine.is_halted() { return :halted }
  if @recording.is_full() { return :full }
  @recording.add(Input { position: @position, value })
  @present += 1
  proof checkpoints_stay_right(@history, @memory, (old self).script(), @script(), @position)
  @step()
  :accepted
}

// Gives a new value to the input that was sent at `position`, and keeps the others and the present.
//
// If the machine has already taken that input, this replays from there to the current position. It
// only falls short if the machine now halts on the way.
pub fn Engine.change_input(edit self, position: Int, value: u64) -> ChangeResult {
  // It's refused just if there's no input there, and then nothing changes.
  claim (result is :no_input) == (old self).inputs().all(input => input.position != position)
  claim if result is :no_input { identical(self, old self) }

  // Every input keeps its position, and all but this one keep their values.
  claim @inputs().size == (old self).inputs().size and @present == old @present
  claim every at, was in (old self).inputs() {
    @inputs()[at].position == was.position
      and @inputs()[at].value == if was.position == position { value } else { was.value }
  }

  // The caller keeps their place, unless the changed run halts before it.
  claim result is :no_input | :changed(:arrived) | :changed(:halted)
  claim if result is :changed(:halted) {
    @position < old @position and has_halted(@machine)
  } else {
    @position == old @position
  }

  // An input that's still to be taken changes nothing yet.
  claim if is_deterministic<M>() and position >= old @position {
    @position == old @position and identical(@state(), (old self).state())
  }

  claim terminates

  index = @recording.find(position) else return :no_input
  place = @position

  // Going back drops the checkpoints that came of the old value.
  if position < place { @restore(position) }
  @recording.set_value(index, value)
  proof checkpoints_stay_right(@history, @memory, (old self).script(), @script(), @position)
  :changed(@run(place - @position))
}

// Makes this position the present, and drops the inputs that were sent at it or later.
pub fn Engine.forget_future(edit self) {
  claim @inputs() == (old self).inputs().filter(input => input.position < old @position)
  claim @position == old @position and @present == @position
  claim identical(@state(), (old self).state()) and identical(@history, old @history)

  // Going back has already dropped the later checkpoints.
  @recording.forget_untaken()
  @present = @position
  proof checkpoints_stay_right(@history, @memory, (old self).script(), @script(), @position)
}

// Every recorded input, oldest first, including those that are ahead of the current position.
pub fn Engine.inputs(self) -> [Input] { @recording.inputs }

// Runs one instruction, or takes the input that's recorded here. It returns false at a halt.
pub fn Engine.step(edit self) -> ignorable Bool {
  claim @position == old @position + Int(result) and (result or has_halted(@machine))
  claim result or has_halted(old @machine)
  claim terminates

  // With a closure of its own, this gets a loop that's built for one step, and beats `run(1)`.
  @run_to_breakpoint(1, (_, _) => false) is :arrived
}

// Undoes one instruction or input, or returns false at the start.
pub fn Engine.step_back(edit self) -> ignorable Bool {
  claim result == (old @position > 0)
  claim if is_deterministic<M>() { @position == old @position - Int(result) }
  claim terminates

  if @position == 0 { return false }
  @go_to(@position - 1)
  true
}

// Moves to any position, earlier or later. It only falls short if the machine halts on the way, or
// if the target is before the start.
pub fn Engine.go_to(edit self, target: Target) -> ignorable Stop {
  claim (result is :start) == (target < 0) and result is not :breakpoint
  claim if result is :arrived { @position == target }
  claim if result is :halted { @position < target }

  claim if is_deterministic<M>() and target >= 0 {
    (result is :arrived) == (state_at(@script(), target) is not none)
  }

  claim if is_deterministic<M>() and 0 <= target <= old @position { result is :arrived }

  // The start can always be reached.
  claim if target == 0 { result is :arrived }
  claim if target <= 0 { @position == 0 and identical(@state(), @start) }

  if target < 0 {
    @restore(0)
    return :start
  }

  proof halt_ends_run(@script(), @position, @state(), target)
  proof reaches_earlier(@script(), target, @position)
  if target < @position { @restore(target) }
  stop = @run(target - @position)
  proof halt_ends_run(@script(), @position, @state(), target)
  stop
}

// Runs on by `count` positions, or until the machine halts.
pub fn Engine.run(edit self, count: Size) -> ignorable Stop {
  claim result is :arrived | :halted
  claim if result is :arrived {
    @position == old @position + count
  } else {
    @position < old @position + count and has_halted(@machine)
  }

  @run_to_breakpoint(count, (_, _) => false)
}

// Runs to the next position where `is_hit` is true, but for at most `limit` positions. The current
// position doesn't count, so calling this again finds the next hit.
pub fn Engine.run_to_breakpoint(
  edit self,
  limit: Size,
  is_hit: pure fn(M, Memory) -> Bool uses nothing,
) -> Stop {
  claim if result is :arrived { @position == old @position + limit }
  claim old @position <= @position <= old @position + limit and result is not :start
  claim if result is :halted { @position < old @position + limit and has_halted(@machine) }
  claim if @position == old @position { identical(@machine, old @machine) }

  // It stops at the first hit.
  claim if result is :breakpoint {
    @position > old @position and answers(@script(), @position, is_hit, true)
  }

  claim every at in old @position + 1..@position + Int(result is not :breakpoint) {
    answers(@script(), at, is_hit, false)
  }

  var left = limit
  while left > 0 {
    decreases left
    invariant @position + left == old @position + limit
    invariant identical(@script(), (old self).script()) and @present == max(old @present, @position)
    invariant if @position == old @position { identical(@machine, old @machine) }
    invariant every at in old @position + 1..@position + 1 { answers(@script(), at, is_hit, false) }

    start = @position
    due = @interval - start % @interval
    count = @recording.steps_until_next(start, min(left, due))
    stop = if count > 0 {
      @run_stretch(count, is_hit)
    } else if @machine.is_halted() {
      Stop.halted
    } else if @take_input(is_hit) {
      Stop.breakpoint
    } else {
      Stop.arrived
    }

    if @position - start == due { @history.add(@position, @machine, edit @memory) }
    if stop is not :arrived { return stop }
    left -= @position - start
  }

  :arrived
}

// Goes back to the most recent position where `is_hit` is true, or to the start if there's none.
// The current position doesn't count, so calling this again finds the hit before.
pub fn Engine.run_back_to_breakpoint(
  edit self,
  is_hit: pure fn(M, Memory) -> Bool uses nothing,
) -> Stop {
  // It stops at the most recent hit, and only goes on to the start if there's none.
  claim result is :breakpoint | :start
  claim if result is :start { @position == 0 }
  claim if is_deterministic<M>() and result is :breakpoint {
    @position < old @position and answers(@script(), @position, is_hit, true)
  }

  claim if is_deterministic<M>() {
    every at in @position + Int(result is :breakpoint)..old @position {
      answers(@script(), at, is_hit, false)
    }
  }

  hit = @find_last(@position, is_hit)
  @go_to(hit else 0)
  if hit is none { :start } else { :breakpoint }
}

// Goes back to just after the call that entered the current function, and stays put if it's there
// already. To go on to the caller's entry, step back and call this again. If no call entered the
// function, as with the outermost one, this goes to the start.
//
// It replays only the gap that has the call, however long ago that was.
pub fn Engine.run_back_to_entry(edit self) -> ignorable Stop {
  spec inside = depth_at((old self).script(), old @position)

  // The function hasn't returned since, and the instruction before was outside it.
  claim if is_deterministic<M>() { result is :arrived | :start }
  claim if result is :start { @position == 0 }
  claim if is_deterministic<M>() and result is :arrived {
    1 <= @position <= old @position and depth_at(@script(), @position - 1) < inside
  }

  claim stays_in(@script(), @position, old @position, inside)

  proof depth_counts(@script(), @position, @state())
  depth = @machine.call_depth()
  end = @history.end_of_last_gap_below(depth, @position) else {
    @go_to(0)
    return :start
  }

  call = @find_last(end, (machine, _) => machine.call_depth() < depth)
    else panic("a replay has the same call depths as the first run")
  @go_to(call + 1)
}

// The positions that have a checkpoint, oldest first, as for drawing a timeline.
pub fn Engine.checkpoints(self) -> List<Size> { @history.positions() }

// How many bytes of the budget are in use.
pub fn Engine.history_size(self) -> Int {
  inputs = @recording.inputs.size
  @sizes.cost(budgets.Room { pages: @memory.log_size, checkpoints: @history.size, inputs })
}
