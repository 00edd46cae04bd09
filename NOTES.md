# Notes

## Rules that must always hold
1. After any moves and changes, my registers and memory are those of a plain run from the start with
   my recorded inputs. So going back and then forward again gives me exactly the same ones.
2. Running backward stops at that run's most recent breakpoint hit, and never skips one.
3. Returning to the function's entry takes me to the call that I'm in, even under recursion, or if
   an input made the call.
4. History and inputs together never take more memory than my budget, apart from the allocator's
   rounding, if my `size_in_bytes` isn't too low.
5. I can always get back to the start, however much has been thinned.
6. A move back replays only from the checkpoint before its target. If the budget that's left after
   the room for inputs is 16 times the memory's size or more, recent checkpoints stay dense. So a
   short move back is quick even after a long run or a million inputs, within README.md's limits.
7. An input that was accepted is never lost, moved or taken twice, however much is thinned, until I
   forget it.
8. An input that's refused changes nothing, and never ends my program.
9. Changing one input leaves every other input's position and value as they were.
10. A change that's refused changes nothing, and never ends my program.
11. A change that halts the machine before my position is made, and leaves me at the halt.
12. A move to a position before the start takes me to the start, loses no input, and never ends my
    program.
13. At any budget that's accepted, running forward takes time for what I run and write, and not for
    the history that I've kept.
14. A move or a walk back replays no more than README.md says.

## Other rules
- A page is 256 bytes, and the last one may be short. A write counts as changing its page even if
  it stores the value that was there.
- Checkpoints fall on multiples of the interval. The last multiple that was passed always has one.
- An input counts as one toward the interval, a run's count and a breakpoint's limit.
- Nothing is thinned until the pages or the checkpoints run out of room. The budget is split between
  those two and the inputs at the start, so thinning can begin while `history_size()` is well under
  it. Room for inputs that's unused or freed is only for other inputs.
- A dropped checkpoint's pages may stay in `history_size()` until their room is needed, or until
  enough new ones are saved to make freeing them worth the time.
- `history_size()` counts 16 bytes for each recorded input, and nothing for the room that's left.
- Changing an input that's behind you replays it, even if its value is the same. That can alter
  `checkpoints()` and `history_size()`, as going there and back would.
- At a function's entry, `run_back_to_entry` stays put. A tail call that leaves the call depth alone
  counts as part of its caller.
- A breakpoint's test may be asked about positions out of order.
- `bytes.memory_size` returns none for a Memory or an Engine. Use `memory.bytes.size` or
  `history_size()`.
