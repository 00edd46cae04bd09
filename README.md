# rewind
This Stet package gives an emulator a back button for debugging. You can step back, run backward to a breakpoint, or return to the current function's entry, and going forward again gives exactly the same registers and memory.

It wraps a deterministic machine, saves the memory pages that change between checkpoints, and reaches any earlier instruction by restoring a checkpoint and running forward. Recent checkpoints stay dense, and old ones are merged to fit a memory budget. Keys and other inputs are recorded, and replayed at the same positions.

It's proved that after any move, the registers and memory are those that a plain run from the start has at that position. That a move never panics, how quick it is, and how much memory history really takes are only tested. The [section on proofs](#whats-proved-and-whats-tested) has the details.

## Getting started
In an empty folder, make a program and add this package to it. Put the path of the folder that has this README in place of `PATH/TO/REWIND`.

```sh
stet new . tool empty
stet add PATH/TO/REWIND you/rewind
```

Then replace src/main.stet with this program. It tells the engine how a machine steps, runs it for a million instructions, and goes back.

```stet
import bytes
import you/rewind { Engine, Machine, Memory }

// Your registers. This machine just stores 1, 2, 3 and so on round a ring of 1,000 bytes.
data Cpu { count: Int = 0 }

Cpu is Machine {
  inline fn step(edit self, edit memory: Memory) {
    @count += 1
    memory.write(@count % 1000, u8.wrap(@count))
  }

  fn is_halted(self) -> Bool { false }
  fn call_depth(self) -> Int { 0 }  // Add one for each call, and subtract one for each return.
  fn size_in_bytes(self) -> Size { bytes.memory_size(self) else panic("a Cpu can be measured") }
}

fn main() {
  var engine = Engine.new(Cpu {}, List.filled(1000, u8(0)), budget: 1 << 20)
  engine.run(1_000_000)
  engine.step_back()
  Console.print("{engine.machine.count}")  // 999999

  // When did byte 7 last hold 255?
  if engine.run_back_to_breakpoint((_, memory) => memory.bytes[7] == 255) is :breakpoint {
    Console.print("{engine.position}")  // 972006
  }
}
```

Run it with this command:

```sh
stet run
```

It prints these two lines:

```text
999999
972006
```

For a larger example, demo/ has a processor with calls and a stack, and a session that tracks down a buffer overrun in it. To see that, run `stet build demo/main.stet -o tmp/demo && tmp/demo` in this package's folder.

## Calls
A *position* is a number of instructions and inputs since the start. Read the state from `engine.position`, `engine.machine` and `engine.memory.bytes`. `engine.present` is the furthest position that you've reached, and a move forward may run on past it. A count, a limit and the interval between checkpoints are all numbers of positions.

| Call | What it does |
|-|-|
| `Engine.new(machine, image, budget, interval = 10_000, max_inputs = 0)` | Wraps a machine whose memory starts as `image`, with room for `max_inputs` inputs. It fails with `BudgetTooSmall`, which says how much is needed. |
| `step()`, `step_back()` | Moves by one instruction or input, or returns false at a halt or the start. |
| `run(count)`, `go_to(position)` | Returns `:arrived`, or `:halted` if the machine halted first. If the position is negative, `go_to` goes to the start and returns `:start`. The inputs and the present stay. |
| `run_to_breakpoint(limit, is_hit)` | Runs to the next hit, and returns `:breakpoint`. Otherwise it's like `run(limit)`. |
| `run_back_to_breakpoint(is_hit)` | Goes to the most recent hit, and returns `:breakpoint`. With none, it goes to the start and returns `:start`. |
| `run_back_to_entry()` | Goes to just after the call that entered this function, and returns `:arrived`. With no such call, it goes to the start and returns `:start`. |
| `send(value)` | Records any u64, has the machine take it, and returns `:accepted`. Otherwise it changes nothing, and returns the first that applies of `:before_present`, `:halted` and `:full`. |
| `change_input(position, value)` | Gives any u64 to the input that was sent at `position`, and returns `:changed(:arrived)`, or `:changed(:halted)` if the run now halts before your position. With no input there, it changes nothing and returns `:no_input`. |
| `forget_future()` | Makes this position the present, drops the inputs that were sent at it or later, and frees their room. |
| `inputs()` | Returns every `Input { position, value }`, oldest first, including those ahead of you. |
| `checkpoints()`, `history_size()` | Returns the checkpoints' positions, or how many bytes of the budget are in use. |

A count or a limit has to be from 0 to 2^56, and `go_to`'s position can be any Int up to 2^56. **A number outside its range ends the program,** as any broken contract does, unless the compiler sees it and refuses to build the call. So for a search with no limit, pass `Size.largest()`, which is 2^56, and not `Int.max_value()`.

A breakpoint is any test of the registers and memory, such as `(cpu, _) => addresses.has(cpu.pc)`. The position that you're at doesn't count as a hit.

Your machine reads `memory.bytes`, and stores with `memory.write(address, byte)` or `memory.write_bytes(address, word.le_bytes())`. An address outside memory panics, so test it first if your machine should fault. The machine's own type is copied into each checkpoint, so it can't hold a List. Keep large state, such as video RAM, in the memory.

**An Engine can't be copied,** so pass it to your functions with `edit`. That also means that it can't be the state of a web page or of `term_ui.run`, which copy their state for each event. A full-screen program keeps the engine in a variable, and calls `term_ui.run_without_undo` with a view that edits it. A panic in that view ends the program.

## Input
Make room for inputs, and say how your machine takes one. This sends keys between frames, goes back, tries a different key, and changes an earlier one:

```stet
import bytes
import you/rewind { Engine, Machine, Memory }

const frame = 1000  // Instructions.

// A key sets the car's speed.
data Car { distance: Int = 0, speed: Int = 0 }

Car is Machine {
  inline fn step(edit self, edit _memory: Memory) { @distance += @speed }
  fn take_sent_input(edit self, key: u64, edit _memory: Memory) { @speed = Int(key) }
  fn is_halted(self) -> Bool { false }
  fn call_depth(self) -> Int { 0 }
  fn size_in_bytes(self) -> Size { bytes.memory_size(self) else panic("a Car can be measured") }
}

fn play(edit engine: Engine<Car>, keys: [u64]) {
  for key in keys {
    sent = engine.send(key)
    if sent is not :accepted { Log.line("key {key} was refused: {sent}") }
    engine.run(frame)
  }
}

fn main() {
  var engine = Engine.new(Car {}, List.filled(256, u8(0)), budget: 1 << 20, max_inputs: 10_000)
  play(edit engine, [1, 2, 9])
  Console.print("{engine.machine.distance}")  // 12000

  // Go back, and watch the same keys do the same thing.
  engine.go_to(0)
  engine.go_to(engine.present)
  Console.print("{engine.machine.distance}")  // 12000

  // Go to just before the third key, and try another.
  engine.go_to(engine.inputs()[2].position)
  engine.forget_future()
  play(edit engine, [3])
  Console.print("{engine.machine.distance}")  // 6000

  // What if the second key had stopped the car? The third is still sent.
  if engine.change_input(engine.inputs()[1].position, 0) is :changed(_) {
    Console.print("{engine.machine.distance}")  // 4000
  }
}
```

**An input takes one position, as an instruction does.** Sending one at position 7 runs no instruction and leaves you at 8, and a step back undoes it. Breakpoints see the states on both sides. It may write to memory or halt the machine, and one that raises the call depth is a call. A machine with no `take_sent_input` ignores its inputs, though they're still recorded.

Going back keeps every input, and any move that passes its position has the machine take it there again. Only `forget_future` drops one.

A bug report can carry `inputs()`. To repeat the run, make an engine with the same machine and image, room for the inputs, and any budget and interval. Then call `go_to(input.position)` and `send(input.value)` for each.

### Changing an input
To find out which keys matter, turn one into a harmless key with `change_input`, and see whether the bug still shows. The other inputs, the present and your position all stay. A change takes no more room, so it works when the room is full, and you can change the input again, or change it back.

- **If it was sent at your position or later,** nothing runs. The machine takes the new value when you get there.
- **If it was sent earlier,** the engine replays from the checkpoint before it to your position, so the registers and memory show the change at once. That costs as much as going there and back. To change many inputs, go to the earliest of them first.

**A new value may halt the machine sooner.** The change is still made. If the halt is before your position, you're left at the halt, and get `:changed(:halted)`. Otherwise a later move returns `:halted` there. Either way, the present and the inputs beyond the halt stay, though no move reaches them, and `send` is refused. Change the input back to have the whole run again, or call `forget_future` to drop them.

## Budget and speed
### Choosing a budget
**Start with 16 times the memory's size, and add 16 bytes for each input that you make room for.** That keeps moves back quick, and 32 or 64 times makes them quicker still. For 64 KiB of memory and 10,000 inputs, it comes to 16 × 65,536 + 160,000 = 1,208,576 bytes.

To work that out, round the memory's size up to whole pages of 256 bytes, and count one under 2 KiB as 2 KiB. If your machine's `size_in_bytes` is over 64, add it to the memory's size, as at least 1 KiB, and double the budget.

The room for inputs comes out of the budget first, so in the rest of this section, "the budget" is what's left. The smallest that's accepted is about 2.2 times the memory's size. A budget under 16 times still gives the right answers, but slowly. At 8 times the memory's size, a move can replay hundreds of times its distance. At 4 times or less, there may be room for little more than the start and the newest checkpoint, and then **each move past that checkpoint can replay the whole run.**

The budget is reserved at once, and covers everything but the live machine and its memory. **A budget that the system can't reserve ends the program when the engine is made,** so don't pass a huge one to mean "no limit". The allocator may round it up by some 13 KB, which history never uses. Staying within the budget relies on your `size_in_bytes`.

### Limits on going back
A move back replays from the last checkpoint that isn't after its target. At any budget, that's less than one interval if it doesn't go past the newest checkpoint. Beyond that, it depends on the budget, and grows slowly with the length of the run. Here is the most that is replayed, as a multiple of the distance, whatever your machine writes. The distance is counted from the furthest position that you've reached, even if you've since forgotten it, plus one interval.

| Budget, in memory sizes | One move, in a run of up to 20,000 intervals | Up to a million | A walk, in a run of up to 20,000 intervals | Up to a million |
|-|-|-|-|-|
| 16 or more | 10 times | 40 times | 15 times | 30 times |
| 32 or more | 2 times | 4 times | 6 times | 9 times |
| 64 or more | once | once | 4 times | 5 times |

**The limits for one move** hold even if you went back and forth on the way. They follow from the rule for thinning, as spacing.stet explains, but that's tested and not proved. A backward search also runs once through each gap that it searches.

**A walk** goes back from the end of a straight run, by an interval or less at a time, for up to 20,000 intervals in all. Its limit is for all its moves together, and each move may add less than one interval to that. Replaying a thinned gap leaves checkpoints behind that are dense near the target, so most of those moves are quick.

**The limits for a walk are only measured,** and then raised by a margin. That was on 500 runs for each limit, of random lengths, with a machine of 64 bytes and 2 KiB of memory, which leaves about the least room. It rewrote all its memory in every interval, or did so in bursts, or wrote random pages. The worst walks replayed 11 and 22 times their distance at a budget of 16, 4.8 and 7.2 times at 32, and 3 and 3.9 times at 64. To repeat that, run `stet build test/replay.stet -o tmp/replay && tmp/replay 500`.

Going back drops the later checkpoints, so going forward again runs every instruction. A move back or a change finds its place among the inputs by a binary search, so that stays quick with a million of them.

### The cost of running forward
At any budget, running forward takes time for the instructions, the pages that they write and the new checkpoints, and not for the history that's kept. Thinning comes in batches, so that's true of a run and not of each call. **Each checkpoint costs about one copy of your machine,** and so does a move back. For a machine of 1 MiB in a built program, that was measured at about 0.1 ms, which is 10 ns an instruction at the default interval. To pay less, lengthen the interval, or keep the large state in the memory, where only the pages that are written get copied.

### Measured times
These times are from bench/, with 1 MiB of memory, a 64 MiB budget and 200 million instructions, of which one in eight is a store. **They vary from one computer to another, and from run to run,** so each is the median of ten runs, followed by the least and the most. With no engine, an instruction took 1.8 ns (1.7 to 2.2).

| Stores go | Recording an instruction | A step back | Jumping halfway back |
|-|-|-|-|
| to one page | 1.8 ns (1.7 to 3.3) | 9 µs (9 to 16) | 0.3 ms (0.2 to 0.5) |
| through memory in order | 2.0 ns (1.8 to 3.3) | 10 µs (9 to 17) | 2.0 ms (1.8 to 4.1) |
| to random pages | 15 ns (13 to 23) | 23 µs (20 to 28) | 200 ms (190 to 460) |

To repeat that, run `stet build bench/main.stet -o tmp/bench && tmp/bench 1024 65536 200000000`.

## What's proved, and what's tested
The proofs compare the engine with a *plain run*: your machine stepping forward from the start, with the inputs that `inputs()` lists and no checkpoints. plain.stet defines it, and proved.stet states the main rules.

**These rules are proved** for any budget and interval, and after any moves, sending, changing and forgetting:
- The registers and memory are the plain run's at that position. So going back and then forward again gives exactly the same ones.
- `go_to` and `step_back` end where you asked. `go_to` only falls short if the plain run halts first, or if you asked for a position before the start. Just then it returns `:start`, and it's at the start, with the same inputs and present.
- `go_to(0)` gives the registers and memory that the engine was made with, however much has been thinned.
- Running backward stops at the most recent breakpoint hit, and goes to the start only if there's none. Running forward stops at the first.
- `run_back_to_entry` goes to just after the last position whose call depth was lower than it is now, and goes to the start if there's none.
- An input that's accepted is added to the list at the current position, and the machine takes it once. No move changes the list, however much is thinned.
- `send` refuses an input only if you're before the present, the machine has halted or the room is full. It names the first of those that applies, and changes nothing.
- `change_input` gives that input its new value, and leaves its position, every other input and the present alone. It's refused exactly when there's no input at that position, and a refusal changes nothing.
- A change keeps your position, unless the changed run halts before it, and then you're at that halt. The run up to the changed input is as it was. Changing it back and going to where you were gives the same list, registers and memory as before.
- `forget_future` drops just the inputs at this position or later. It leaves the registers, the memory and the checkpoints alone, and a different input after it leaves the earlier positions as they were.
- The present is the furthest position that you've reached since you last forgot the future.
- Two engines with the same start and the same inputs have the same registers and memory at the same position.
- The engine never keeps more pages, checkpoints and inputs than the budget pays for, by its own count of what each one takes. That this count matches the real heap is only tested.
- A budget is refused only if, by that count, it can't hold two checkpoints, two copies of each page and `max_inputs` inputs. The refusal names the smallest budget that's accepted.
- Every move, `send` and `change_input` ends, if your machine's methods and your breakpoints do.
- A write inside memory changes just the bytes that it names, and never panics.

**The proofs stop short in three places:**
- They cover calls that return, and say nothing of how long one takes. That the engine never panics in a move, `send`, `change_input` or `forget_future` is only tested. If your machine panics, as it might on a changed input, so does the call.
- They assume that your machine changes memory only by `write` and `write_bytes`, and that it and your breakpoints depend only on the registers, `memory.bytes` and the input that's being taken. The compiler holds you to that: it hides the rest of a Memory, and lets neither of them use the clock, files or anything else outside. That it does so is only tested, by test/misuse.sh.
- `Engine.new` is proved only for the sample machines in this folder, though yours runs the same code. That limits the two rules about the budget, and the rule that the start is the registers and memory that you gave. The other calls are proved for any machine.

**These are only tested:**
- The engine's count of what each page, checkpoint and input takes is right, and `history_size()` adds those up. test/heap.stet measures the heap of a built program, and checks that it's within 16 KiB of the budget or under it, and never grows. Nothing checks your `size_in_bytes`.
- A move replays only from the checkpoint before its target, and `run_back_to_entry` only the gap that has the call. A change replays only from the checkpoint before its input, and only if that was already taken. The tests count the instructions that really run.
- Running forward doesn't pay for old pages, down to the smallest budget, and a checkpoint costs about one copy of the machine. test/forward.stet times them, with memories up to 256 MiB and machines up to 1 MiB.
- A short move is quick with a million inputs, and so is finding one to change. test/million.stet times them.
- A move or a walk back replays no more than the table of limits says. One move is tested at every position of straight runs and zigzags, with and without bursts. The columns for a million intervals are tested with one size of machine, and no zigzags, and so are walks after bursts.

The tests also compare generated moves, inputs and changes with a whole copy of every state, down to the smallest budget.

## Working on the package
To check a change, run `stet prove --thorough` and then `stet test --thorough --scripts`. NOTES.md has the rules that must always hold.

- rewind.stet has the public calls, and running.stet and searching.stet have the loops behind them.
- history.stet keeps the checkpoints and thins them by the rule in spacing.stet. memory.stet keeps their pages, recording.stet keeps the inputs, and budget.stet shares the budget among them.
- plain.stet, proved.stet and proofs/ are only for proofs.
- tests/ has the tests of the public calls, which `stet test` runs. A private module's tests are beside it, as in memory.tests.
- test/ has scripts for what only a built program or a separate project can show, such as time, the real heap and what a user's program may do. Stet looks for scripts in a folder of that name, and only runs them with `--scripts`.
- fixtures/ has the machines, sizes and limits that tests and scripts share, since a script can't import a .tests file.
