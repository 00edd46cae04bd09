// The backward search behind `run_back_to_breakpoint` and `run_back_to_entry`.
part of rewind

// `hit` is the last position in `from..end` where `is_hit` is true, or none if there isn't one.
spec fn is_last_hit<M: Machine>(
  script: Script<M>,
  hit: Int?,
  from: Int,
  end: Int,
  is_hit: pure fn(M, Memory) -> Bool uses nothing,
) -> Bool {
  match hit {
    none => every at in from..end { answers(script, at, is_hit, false) }
    some(last) => from <= last < end
      and answers(script, last, is_hit, true)
      and every at in last + 1..end { answers(script, at, is_hit, false) }
  }
}

// Returns the last position before `end` where `is_hit` is true. It tries one gap at a time, newest
// first, and leaves the engine at the beginning of the last one that it tried.
fn Engine.find_last(
  edit self,
  end: Size,
  is_hit: pure fn(M, Memory) -> Bool uses nothing,
) -> Size? {
  proved require reaches(@script(), end) and end <= @present
  claim is_last_hit(@script(), result, 0, end, is_hit) and @present == old @present

  var gap_end = end
  while gap_end > 0 {
    decreases gap_end
    invariant gap_end <= end
      and identical(@script(), (old self).script())
      and reaches(@script(), gap_end)
    invariant is_last_hit(@script(), none, gap_end, end, is_hit) and @present == old @present

    if @find_last_in_gap(gap_end, is_hit) is some(hit) { return hit }
    gap_end = @position
  }

  none
}

// Does that for the gap that begins at the last checkpoint before `end`. Its replay adds no
// checkpoints, so the engine goes back to that one again before it runs on.
fn Engine.find_last_in_gap(
  edit self,
  end: Size,
  is_hit: pure fn(M, Memory) -> Bool uses nothing,
) -> Size? {
  require end > 0
  proved require reaches(@script(), end) and end <= @present
  claim is_last_hit(@script(), result, @position, end, is_hit) and @present == old @present

  // An importer's build only uses short claims, and needs this one to see that the search ends.
  claim @position < end

  @restore(end - 1)
  start = @position
  proof answer_counts(@script(), @position, is_hit, @machine, @memory)
  var hit: Size? = if is_hit(@machine, @memory) { @position } else { none }
  while @position < end - 1 {
    decreases end - @position
    invariant start <= @position < end and @history.newest() == start
    invariant identical(@script(), (old self).script()) and @present == old @present
    invariant is_last_hit(@script(), hit, start, @position + 1, is_hit)

    count = @recording.steps_until_next(@position, end - 1 - @position)
    if count > 0 {
      prove every at in @position..@position + count {
        input_at(@recording.inputs, at) is none
      } by {
        none_is_due(@recording, at)
      }

      proof reaches_earlier(@script(), @position + count + 1, end)
      script: ProofOnly<Script<M>> = proof_only(@script())
      hit = search_stretch(edit @machine, edit @memory, @position, count, is_hit, script) else hit
      @position += count

      // Watching the call depth would slow that loop, so note that it may have been anything. The
      // restore below starts the gap's lowest depth again.
      @history.note_depth(Int.min_value())
    } else {
      proof replay_never_halts(@script(), @position, @machine, @memory, end)
      if @take_input(is_hit) { hit = @position }
    }
  }

  @restore(start)
  hit
}

// The search's hot loop. It runs `count` instructions from the position `from`, and returns the
// last position that they reach where `is_hit` is true. As a method of Engine, it would store the
// registers after each instruction, which measured up to 30% slower.
fn search_stretch<M: Machine>(
  edit machine: M,
  edit memory: Memory,
  from: Size,
  count: Size,
  is_hit: pure fn(M, Memory) -> Bool uses nothing,
  script: ProofOnly<Script<M>>,
) -> Size? {
  proved require only_writes<M>() and reaches(script, from + count + 1)
  proved require is_on_run(script, from, State { machine, bytes: memory.bytes })
  proved require every at in from..from + count { input_at(script.inputs, at) is none }
  claim memory.past == old memory.past and memory.capacity == old memory.capacity
  claim is_on_run(script, from + count, State { machine, bytes: memory.bytes })
  claim is_last_hit(script, result, from + 1, from + count + 1, is_hit)

  var hit: Size? = none
  for position in from + 1..from + count + 1 {
    invariant memory.past == old memory.past and memory.capacity == old memory.capacity
    invariant is_on_run(script, position - 1, State { machine, bytes: memory.bytes })
    invariant is_last_hit(script, hit, from + 1, position, is_hit)

    proof replay_never_halts(script, position - 1, machine, memory, from + count + 1)
    proof step_stays_on_run(script, position - 1, machine, memory, none)
    proof step_only_writes(machine, memory, none)
    machine.step(edit memory)
    proof answer_counts(script, position, is_hit, machine, memory)
    if is_hit(machine, memory) { hit = position }
  }

  hit
}
