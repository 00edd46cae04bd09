# Notes

## Open questions
- **Should a budget that's too small for dense checkpoints be refused?** SPEC.md says that recent
  checkpoints stay dense, and names no budget. From 2.2 to 16 times the memory's size, they may not,
  and near the low end a step back can replay the whole run. Such a budget is still accepted, since
  the answers are right, and a machine that writes few of its pages may do well with one.
- **Should the budget cover the allocator's rounding?** History's data always fits, but the blocks
  that hold it can be some 11 KB over the budget. Holding 16 KiB back would cover that, but would
  refuse budgets that work today, and depends on an allocator that may change.
- **May the budget trust `size_in_bytes`?** A machine of 4 KB that says 8 makes a budget of 1 MB take
  4.6 MB. The package could only measure it if each user trusted it with all of their program's
  rights. README.md's example shows a way that can't go out of date.
- **Should a budget that the system can't reserve be refused?** It's all reserved at once, so one of
  1 TiB, meant as "no limit", ends the program. Reserving as history grows would accept it, but
  growing a list briefly takes room that the budget doesn't count.
- **Quicker moves back, or quicker recording?** Thinning frees a quarter of the room at once. Freeing
  an eighth, in finer steps, about halves the worst replay at a budget of 16 times the memory's size,
  but makes recording scattered stores some 40% slower.
- **Whose machine?** SPEC.md says that the package "wraps a small deterministic machine". That's
  taken to mean the caller's own emulator, so the package has no instruction set. The demo has one.
- **Is the future kept?** Going back drops the checkpoints after the new position, and going
  forward runs the machine again. So a long jump forward takes as long as it did the first time.

## Rules that must always hold
1. Going back and then forward again gives me exactly the same registers and memory.
2. Running backward stops at the most recent breakpoint hit, and never skips one.
3. Returning to the function's entry takes me to the call that I'm in, even under recursion.
4. History never takes more memory than my budget, apart from the allocator's rounding, if my
   `size_in_bytes` isn't too low.
5. I can always get back to the start, however much has been thinned.
6. A move back replays only from the checkpoint before its target. With a budget of 16 times the
   memory's size or more, recent checkpoints stay dense, so a short move back is quick even after a
   long run, within the limits in README.md.

## Other rules
- A page is 256 bytes, and the last one may be short. A write counts as changing its page even if
  it stores the value that was there.
- Checkpoints fall on multiples of the interval. The last multiple that was passed always has one.
- Nothing is thinned until the pages or the checkpoints run out of room. The budget is split between
  those two at the start, so thinning can begin while `history_size()` is well under it.
- At a function's entry, `run_back_to_entry` stays put. A tail call that leaves the call depth alone
  counts as part of its caller.
- A breakpoint's test may be asked about positions out of order.
- `bytes.memory_size` returns none for a Memory or an Engine. Use `memory.bytes.size` or
  `history_size()`.
