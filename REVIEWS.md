# Reviews

## 2027-01-07, at ae6f184
I found no wrong answer and no lost input, and one bug of speed.

### Bug: at the smallest budget, running forward takes minutes where seconds would do
- **Input:** 256 MiB of memory, the default interval, and the budget that `BudgetTooSmall` says is
  needed, which is 578,814,080 for a machine of two Ints. Its first 1,048,576 instructions each
  write one byte to the next page, as in clearing RAM. Every later one writes byte 0. Call
  `run(1_000_000_000)` in a built program, and never go back.
- **Right answer:** a few seconds. The same run takes 2.2 s with 2% more budget (590,558,003), and
  after the first million instructions it changes just one page. README.md warns that a small budget
  is slow, but all that it describes is the replay of a move back.
- **What it did:** it took 145 s. The slowdown grows with the memory. For 100 million instructions
  of a like machine, 16 MiB took 1.0 s and 64 MiB took 3.8 s, against 0.2 s at 2.2 times the memory.
  With 64 KiB more than the smallest budget, 64 MiB still took 1.2 s.

### For the owner to decide
README.md or NOTES.md names or allows each of these, but they could hurt a user.
- **A change that halts the machine early moves the caller,** though the ticket says that they keep
  their place (NOTES.md's open question). Changing it back leaves them at the old halt's position,
  so they have to remember their place and `go_to` it. `send` is refused as `:before_present`
  meanwhile, though the present can't be reached.
- **A machine that panics on a changed value ends the program,** and the recording goes with it.
  README.md's own `Car` does, in `Int(key)`, if its second key is changed to `u64.max_value()`.
- **A machine that writes less can replay more than README.md's table,** which is only given for one
  that rewrites everything but reads like a worst case. With 2 KiB, a budget of 32,768 and an
  interval of 1, write every page for 20 instructions, then none for 20, and so on. After
  `run(14_891)`, the checkpoint before 13,569 is 0, so going there replays 10.3 times the distance.
  Random bursts reached 14 times on a straight run, where the table says 10.
- **At the smallest budget, one step back can replay the whole run.** After 100 million instructions
  with 64 MiB, it took 3.8 s.
- **Some arguments end the program, and aren't refused:** a budget of 1 TiB,
  `go_to(engine.position - 10)` at position 5, and `Int.max_value()` as a breakpoint's limit.
  README.md only warns of the first.

### What I tried
All of it ran from a separate program that added the package.
- 8 million random calls of every kind, against a model of my own that copies each state. They had
  memories of 0 to 4,096 bytes, intervals of 1 to 2^56, the smallest budget and larger ones, a full
  room, writes across pages, depths that jump or go negative, and halts that a change makes or
  removes. Changes used the largest u64, and the smallest and largest Int as positions. All agreed.
- A million changes ahead of the caller, by index and from a copy of the list (0.05 s each way), and
  a thousand behind (0.2 s).
- The real heap, at thousands of budgets up to 256 MiB, and with empty, odd-sized, 64 KiB and variant
  machines up to 1 GB. It was at most 10 KB over, apart from one program's first engine, which read
  30 KB over, and 64 KB under when it was made again.
- The checkpoints' density at 16, 32 and 64 times the memory, under bursts of writes, zigzags,
  forgetting and changes. It stayed within twice the table.
- 15 ways to see the log, or to edit the memory, the inputs or a breakpoint's own state behind the
  engine's back. None compiled.

## 2027-01-07, at 618aea4
A second review, of what the first didn't try. I found no wrong answer and no lost input, and one
small bug, in a limit that README.md gives. The first review's bug isn't fixed yet.

### Bug: a walk back can replay more than README.md's limit
- **Input:** 2,048 bytes of memory, a budget of 32,768 (16 times), an interval of 1, and a machine
  of 64 bytes that writes to all 8 pages in each instruction. Call `run(856_000)`, and then
  `step_back()` 20,000 times.
- **Right answer:** at most 400,000 instructions are replayed. README.md says that such a walk
  "replays at most 10 times that many at a budget of 16, or 20 times after the longer run", which is
  a million intervals. This run is shorter than that.
- **What it did:** it replayed 508,873, or 25 times, counted by a `trace` in the machine's `step`.
  The limit holds after exactly 20,000 intervals (8 times) and exactly a million (11 times), but a
  run of 825,000 gives 22 times.

### For the owner to decide
- **A large machine makes just running forward slow, at each budget that I tried.** README.md says
  to keep video RAM in the memory, but it also gives a budget for a large machine, and doesn't warn
  of the time. Take 64 KiB of memory, and a machine that holds a `[u8; 1048576]` and stores one byte
  of it in each instruction. At the default interval, `run(100_000_000)` took 16 s at README.md's
  budget of 16, 23 s at 64 and 30 s at 256. A billion took 199 s at a budget of 3. Copying that
  array once for each checkpoint of the shorter run takes 0.9 s, and with the array in the memory,
  the run takes 0.4 s. A machine of 96 KiB took 1.7 s, and a small one 0.2 s.
- **A backward search that finds nothing costs two whole runs.** It leaves you at the start with no
  other checkpoint, as README.md allows. After a billion instructions, the search took 3.3 s, and
  getting back to the present took 4.3 s. Unlike the forward search, it takes no limit, so a
  mistyped breakpoint costs that much after a long session.
- **An Engine can't be the state of a web page or of `term_ui.run`,** where a back button might
  well go. It can't be copied, so neither compiles. README.md doesn't say so. By its docs,
  `term_ui.run_without_undo` takes such a state.
- **A budget far below the first review's 1 TiB can end the program.** With 24 GiB of RAM, 16 GiB
  was reserved, and 32 GiB stopped it in `Engine.new`.

### What I tried
All of it ran from a scratch clone, or from programs that added it.
- 192,000 random calls in a `stet release` build, against a plain run of my own. They had odd-sized
  memories of 4 KiB to 1 MiB, registers with NaNs and variants, and block copies across pages and up
  to the last byte. About half were made on a thinned history. All agreed.
- tests/inputs.tests and a user's own test, as JavaScript and as Wasm. They pass.
- README.md's table for one move back, with memories up to 256 KiB, hundreds of budgets between its
  rows, and 4,800 regular and random zigzags. It held. Beyond the table, at a budget of 16, a move
  replayed up to 77 times its distance after 10 million intervals, and 160 times after 100 million.
- Running forward with scattered stores, in up to 256 MiB, at 2.2 to 16 times the memory. The least
  of those budgets was at most 4 times slower than the greatest, so the first review's bug needs a
  budget very near the smallest.
- Going back through 5,000 breakpoint hits (1.3 s), and entry by entry to the start (0.4 s). Making
  and dropping 5,000 engines leaked nothing, and a full budget of 256 MiB had 244 MiB resident.
- bench/ and demo/, before and after the ticket. The demo prints the same, and the benchmark runs
  the same number of processor instructions, to within 10 in 11 billion.
- 24 ways to see the log or get round it, by patterns, `..`, `take`, added methods, encoders and
  lent places. 22 didn't compile, and the other two were harmless. A misspelled or misplaced
  `take_sent_input` doesn't compile either, so that slip can't make a machine ignore its inputs.
