# Notes

## Rules that must always hold
1. After any moves and changes, my registers and memory are those of a plain run from the start with
   my recorded inputs. So going back and then forward again gives me exactly the same ones.
2. Running backward stops at that run's most recent breakpoint hit, and never skips one.
3. Returning to the function's entry takes me to the call that I'm in, even under recursion, or if
   an input made the call.
4. History and inputs together never take more memory than my budget, apart from the allocator's
   rounding, if my `size_in_bytes` isn't too low.
5. I can always get back to the start, however much has been thinned. A move to a position before
   the start takes me there too, loses no input, and never ends my program.
6. A move back replays only from the checkpoint before its target. If the budget that's left after
   the room for inputs is 16 times the memory's size or more, recent checkpoints stay dense. So a
   move or a walk back replays no more than README.md says, and a short one is quick even after a
   long run or a million inputs.
7. An input that was accepted is never lost, moved or taken twice until I forget it, however much is
   thinned. Changing another input leaves its position and its value as they were.
8. An input or a change that's refused changes nothing, and never ends my program.
9. A change that halts the machine before my position is made, and leaves me at the halt.
10. At any budget that's accepted, running forward takes time for what I run and write, and not for
    the history that I've kept.

## Other rules
- The memory's last page may be short. A write counts as changing its page even if it stores the
  value that was there.
- Checkpoints fall on positions that are multiples of the interval. The last multiple that was
  passed always has one.
- Nothing is thinned until the pages or the checkpoints run out of room. The budget is split between
  those two and the inputs at the start, so thinning can begin while `history_size()` is well under
  it. Room for inputs that's unused or freed is only for other inputs.
- `history_size()` counts each recorded input, and not the room that's left for more. It may count a
  dropped checkpoint's pages until their room is needed, or until enough new ones are saved to make
  freeing them worth the time.
- Changing an input that's behind you replays it, even if its value is the same. That can alter
  `checkpoints()` and `history_size()`, as going there and back would.
- At a function's entry, `run_back_to_entry` stays put. A tail call that leaves the call depth alone
  counts as part of its caller.
- A breakpoint's test may be asked about positions out of order.
- `bytes.memory_size` returns none for a Memory or an Engine. Use `memory.bytes.size` or
  `history_size()`.
