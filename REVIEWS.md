# Reviews

## 2027-01-07, at ae6f184
I found no wrong answer and no lost input, and one bug of speed.

### Bug: at the smallest budget, running forward takes minutes where seconds would do
- **Input:** 256 MiB of memory, the default interval, and the budget that `BudgetTooSmall` says is
  needed, which is 578,814,080 for a machine of two Ints. Its first 1,048,576 instructions each
  write one byte to the next page, as in clearing RAM. Every later one writes byte 0. Call
  `run(1_000_000_000)` in a built program, and never go back.
- **Right answer:** a few seconds. The same run takes 2.2 s with 2% more budget (590,558,003), and
  after the first million instructions it changes just one page. README.md warns that a small budget
  is slow, but all that it describes is the replay of a move back.
- **What it did:** it took 145 s. The slowdown grows with the memory. For 100 million instructions
  of a like machine, 16 MiB took 1.0 s and 64 MiB took 3.8 s, against 0.2 s at 2.2 times the memory.
  With 64 KiB more than the smallest budget, 64 MiB still took 1.2 s.

### For the owner to decide
README.md or NOTES.md names or allows each of these, but they could hurt a user.
- **A change that halts the machine early moves the caller,** though the ticket says that they keep
  their place (NOTES.md's open question). Changing it back leaves them at the old halt's position,
  so they have to remember their place and `go_to` it. `send` is refused as `:before_present`
  meanwhile, though the present can't be reached.
- **A machine that panics on a changed value ends the program,** and the recording goes with it.
  README.md's own `Car` does, in `Int(key)`, if its second key is changed to `u64.max_value()`.
- **A machine that writes less can replay more than README.md's table,** which is only given for one
  that rewrites everything but reads like a worst case. With 2 KiB, a budget of 32,768 and an
  interval of 1, write every page for 20 instructions, then none for 20, and so on. After
  `run(14_891)`, the checkpoint before 13,569 is 0, so going there replays 10.3 times the distance.
  Random bursts reached 14 times on a straight run, where the table says 10.
- **At the smallest budget, one step back can replay the whole run.** After 100 million instructions
  with 64 MiB, it took 3.8 s.
- **Some arguments end the program, and aren't refused:** a budget of 1 TiB,
  `go_to(engine.position - 10)` at position 5, and `Int.max_value()` as a breakpoint's limit.
  README.md only warns of the first.

### What I tried
All of it ran from a separate program that added the package.
- 8 million random calls of every kind, against a model of my own that copies each state. They had
  memories of 0 to 4,096 bytes, intervals of 1 to 2^56, the smallest budget and larger ones, a full
  room, writes across pages, depths that jump or go negative, and halts that a change makes or
  removes. Changes used the largest u64, and the smallest and largest Int as positions. All agreed.
- A million changes ahead of the caller, by index and from a copy of the list (0.05 s each way), and
  a thousand behind (0.2 s).
- The real heap, at thousands of budgets up to 256 MiB, and with empty, odd-sized, 64 KiB and variant
  machines up to 1 GB. It was at most 10 KB over, apart from one program's first engine, which read
  30 KB over, and 64 KB under when it was made again.
- The checkpoints' density at 16, 32 and 64 times the memory, under bursts of writes, zigzags,
  forgetting and changes. It stayed within twice the table.
- 15 ways to see the log, or to edit the memory, the inputs or a breakpoint's own state behind the
  engine's back. None compiled.
