// A machine's memory, with an undo log of whole pages.
//
// Time is split into periods, one for each checkpoint. The first write to a page in a period copies
// the page to the log, so a period's entries are what it takes to get back to where it began.
//
// The start's period comes to hold every page that was ever written, and at a tight budget each new
// period is merged into it. So its pages are flagged, and a merge doesn't have to walk them.

part proofs/undo_log

import ./checkpoint { Checkpoint }

pub const page_size = 256

// The pool's page `slot` holds what the memory's page `page` had before it was written.
type Entry { page: Size, slot: Size }

// A stamp is the period in which its page was last saved, plus 1 if the page is flagged. Periods
// are even to leave room for that, since the budget has no byte to spare for a flag.
const period_step = 2

fn is_flagged(stamp: Int) -> Bool { stamp & 1 == 1 }

fn flagged(stamp: Int) -> Int { unflagged(stamp) + 1 }

fn unflagged(stamp: Int) -> Int { stamp - (stamp & 1) }

fn restamped(stamp: Int, period: Int) -> Int { period + (stamp & 1) }

sealed Unmeasurable

// It's unique, and callers can't make one, so a machine can't get round the log by replacing it.
pub unique type Memory {
  pub readonly bytes: List<u8>,
  // A page has been saved in this period if its stamp is at least `period`. So starting a period
  // doesn't have to clear anything.
  stamps: List<Int>,
  period: Int,
  // The first `log_size` entries are the log, oldest first. The rest only hold free slots.
  entries: List<Entry>,
  internal readonly log_size: Size,
  // How many of the start's entries a merge has been through. They come first in the log, and just
  // their pages are flagged. The start's period may have more, which the next merge will flag.
  internal readonly flagged_size: Size,
  // How much of the log was already there after the last merge.
  internal readonly merged_size: Size,
  pool: List<u8>,
  // The most entries that the budget has room for.
  internal readonly capacity: Size,
  // `bytes.memory_size` sees into private fields, unless the type holds a seal. A machine that
  // could measure the log would run differently in a replay. Only tests use the number inside.
  seal: Unmeasurable<Int>,
  // For proofs, the bytes that each mark goes back to. The last is where this period began.
  internal readonly past: ProofOnly<List<List<u8>>>,
} where entries.size <= capacity
  claim @stamps.size == (@bytes.size + page_size - 1) / page_size
  claim 1 <= @past.size <= @log_size + 1 and @log_size <= @entries.size
  claim @pool.size == @entries.size * page_size and has_own_slots(@entries, @stamps.size)

  // A stamp never makes a write skip a page that this period hasn't saved.
  claim @period % period_step == 0 and are_stamps(@stamps, @period)
  claim every page in 0..@stamps.size {
    if @stamps[page] >= @period {
      oldest_copy(@entries, @past.size - 1, @log_size, page) < @log_size
    }
  }

  // Nor does a flag make a merge drop a page that the start doesn't have.
  claim @flagged_size < @past.size and has_flags(@stamps, @entries, @flagged_size)

  // A period saves each page at most once, and has room to save them all.
  claim @log_size - (@past.size - 1) == @stamps.count(stamp => stamp >= @period)
  claim @past.size - 1 + @stamps.size <= @capacity

  // The log holds all that it takes to get back to each mark.
  claim every mark in 0..@past.size { @past[mark].size == @bytes.size }
  claim every mark in 0..@past.size {
    every address in 0..@bytes.size {
      @past[mark][address] == byte_at(@entries, mark, @log_size, @pool, @bytes, address)
    }
  }

internal fn page_count(memory_size: Size) -> Size { memory_size.ceil_div(page_size) }

internal fn Memory.new(take bytes: List<u8>, capacity: Size) -> Memory {
  proved require capacity >= page_count(bytes.size)
  claim result.bytes == bytes and result.past == [bytes] and result.capacity == capacity

  var entries = List<Entry>(), pool = List<u8>()
  entries.reserve_exact(capacity)
  pool.reserve_exact(capacity * page_size)
  stamps = List.filled(page_count(bytes.size), 0)
  seal = Unmeasurable(0)
  past: ProofOnly<List<List<u8>>> = proof_only([bytes])
  Memory {
    bytes,
    stamps,
    period: period_step,
    entries,
    log_size: 0,
    flagged_size: 0,
    merged_size: 0,
    pool,
    capacity,
    seal,
    past,
  }
}

// Stores one byte. To read, use `bytes`.
pub inline fn Memory.write(edit self, address: Int, byte: u8) {
  require 0 <= address < @bytes.size
  claim @bytes == (old @bytes)[..address] + [byte] + (old @bytes)[address + 1..]

  // History is never too full for a write.
  claim never panics

  @save_once(address / page_size)
  @bytes[address] = byte
}

// Stores several bytes, such as a number's `le_bytes()`. They may cross pages.
pub inline fn Memory.write_bytes(edit self, address: Int, bytes: [u8]) {
  require 0 <= address <= @bytes.size - bytes.size
  claim @bytes == (old @bytes)[..address] + bytes + (old @bytes)[address + bytes.size..]
  claim never panics

  if bytes.is_empty() { return }
  end = address + bytes.size
  for page in address / page_size..=(end - 1) / page_size {
    invariant every saved in address / page_size..page { @stamps[saved] >= @period }

    @save_once(page)
  }

  @bytes[address..end].copy_from(bytes)
}

inline fn Memory.save_once(edit self, page: Size) {
  if @stamps[page] < @period { @save(page) }
}

fn Memory.save(edit self, page: Size) {
  proved require page < @stamps.size and @stamps[page] < @period
  claim @stamps == (old @stamps).with_item_at(page, restamped((old @stamps)[page], @period))

  if @log_size == @entries.size {
    @entries.push(Entry { page, slot: @entries.size })
    @pool.grow_by(page_size, 0)
  }

  @entries[@log_size].page = page
  (at, saved_at, size) = locate(@entries[@log_size], @bytes.size)
  @pool[saved_at..saved_at + size].copy_from(@bytes[at..at + size])
  @log_size += 1
  @stamps[page] = restamped(@stamps[page], @period)
}

// Returns where an entry's page is in memory and in the pool, and its size. The memory's last page
// may be short.
fn locate(entry: Entry, memory_size: Size) -> (Int, Int, Int) {
  at = entry.page * page_size
  (at, entry.slot * page_size, min(page_size, memory_size - at))
}

// Starts a period, and returns the mark that `undo_to` takes to come back here.
internal fn Memory.begin_period(edit self) -> Size {
  proved require @log_size + page_count(@bytes.size) <= @capacity
  claim result == @past.size - 1 and @past[result] == @bytes
  claim @past.size >= old @past.size
  claim every mark in 0..old @past.size { @past[mark] == (old @past)[mark] }

  @period += period_step
  @past = proof_only(past_up_to(@log_size, @entries, @log_size, @pool, @bytes))
  @log_size
}

// Puts back the bytes as they were at a mark, and starts that period again. Later marks are void.
internal fn Memory.undo_to(edit self, mark: Size) {
  require mark <= @log_size
  proved require mark < @past.size
  claim @bytes == (old @past)[mark] and @past == (old @past)[..=mark]
  claim never allocates

  // A flag says that the start has a copy of its page, and those copies are about to leave the log.
  // If it stayed, a later merge would drop the only copy that the page had.
  if mark < @flagged_size { @clear_flags() }

  for index in reverse mark..@log_size {
    invariant every address in 0..@bytes.size {
      @bytes[address] == byte_at(@entries, index, @log_size, @pool, old @bytes, address)
    }

    (at, saved_at, size) = locate(@entries[index], @bytes.size)
    @bytes[at..at + size].copy_from(@pool[saved_at..saved_at + size])
  }

  @log_size = mark
  @merged_size = min(@merged_size, mark)
  @past = proof_only(@past[..=mark])
  @period += period_step
}

fn Memory.clear_flags(edit self) {
  claim @flagged_size == 0

  for index in 0..@flagged_size {
    invariant every page in 0..@stamps.size {
      unflagged(@stamps[page]) == unflagged((old @stamps)[page])
        and if is_flagged(@stamps[page]) {
          index <= oldest_copy(@entries, 0, @flagged_size, page) < @flagged_size
        }
    }

    edit stamp = @stamps[@entries[index].page]
    stamp = unflagged(stamp)
  }

  @flagged_size = 0
}

// Merges periods, so that only those of the `kept` checkpoints are left, and updates their marks.
// Those have to be in order, starting at 0. If only the start is kept, a new period begins after
// it.
//
// A merged period only needs its oldest copy of each page. The other copies' slots become free, and
// no page's bytes are moved.
internal fn Memory.merge(edit self, edit kept: [Checkpoint]) {
  require kept.size < 2 or kept[1].mark >= @flagged_size
  proved require kept.size >= 1 and kept[0].mark == 0 and are_marks(kept, kept.size, @past.size)
  proved require @capacity >= 2 * page_count(@bytes.size)
  claim kept[0].mark == 0 and are_marks(kept, kept.size, @past.size)
  claim has_new_marks(kept, old kept, kept.size)
  claim every at in 0..kept.size { @past[kept[at].mark] == (old @past)[(old kept)[at].mark] }
  claim if kept.size == 1 { @log_size <= page_count(@bytes.size) }

  // No stamp from before the merge may count after it, even if no later period is left.
  @period += period_step

  // The start's period only has to take in the entries that it hasn't flagged yet.
  (seen, start_end) = (@flagged_size, kept.get(1)?.mark else @log_size)
  var size = keep_oldest_copies(edit @entries, edit @stamps, :start, seen, seen, start_end)
  @flagged_size = size

  // Each later one is made again, as a new period.
  for at in 1..kept.size {
    spec next = if at < kept.size { (old kept)[at].mark } else { @log_size }

    invariant @flagged_size <= size <= next
      and is_untouched(@entries, old @entries, next, @log_size)
    invariant @stamps.size == old @stamps.size and has_own_slots(@entries, @stamps.size)
    invariant has_new_marks(kept, old kept, at)
    invariant kept[0].mark == 0 and are_marks(kept, at, size + 1)
    invariant @period % period_step == 0 and are_stamps(@stamps, @period)
    invariant has_flags(@stamps, @entries, @flagged_size)
    invariant if at == 1 {
      size == @flagged_size and every stamp in @stamps { stamp < @period }
    } else {
      @flagged_size <= kept[at - 1].mark <= (old kept)[at - 1].mark
        and Filling.later(@period, kept[at - 1].mark).is_shown(@stamps, @entries, size)
    }

    invariant every k in 0..at {
      is_merged(@entries, kept[k].mark, size, old @entries, (old kept)[k].mark, next, @log_size)
    }

    end = kept.get(at + 1)?.mark else @log_size
    from = replace(edit kept[at].mark, size)
    @period += period_step
    size = keep_oldest_copies(edit @entries, edit @stamps, :later(@period, size), size, from, end)
  }

  @log_size = size
  @merged_size = size
  @past = proof_only(
    past_up_to(max(kept[kept.size - 1].mark, @flagged_size), @entries, size, @pool, @bytes)
  )
}

// The period that a merge is filling. The start's has the pages that are flagged, and a later one
// has those that are stamped with its number.
type Filling = start | later(period: Int, mark: Size)

fn Filling.has_page(self, stamp: Int) -> Bool {
  match self {
    :start => is_flagged(stamp)
    :later(period, _) => stamp >= period
  }
}

fn Filling.with_page(self, stamp: Int) -> Int {
  match self {
    :start => flagged(stamp)
    :later(period, _) => restamped(stamp, period)
  }
}

// Adds to a period, whose entries so far end at `size`, each entry in `from..end` whose page it
// doesn't have yet. Returns where the period's entries now end.
inline fn keep_oldest_copies(
  edit entries: [Entry],
  edit stamps: [Int],
  period: Filling,
  size: Size,
  from: Size,
  end: Size,
) -> Size {
  proved require period.mark() <= size <= from <= end <= entries.size
  proved require has_own_slots(entries, stamps.size) and period.is_shown(stamps, entries, size)
  proved require if period is :later(number, _) { number % period_step == 0 }
  claim size <= result <= end
  claim has_own_slots(entries, stamps.size) and period.is_shown(stamps, entries, result)
  claim has_added(entries, old entries, period.mark(), size, result, from, end)
  claim period.has_stamped(stamps, old stamps)

  var filled = size
  for index in from..end {
    invariant size <= filled <= index
    invariant has_own_slots(entries, stamps.size) and period.is_shown(stamps, entries, filled)
    invariant has_added(entries, old entries, period.mark(), size, filled, from, index)
    invariant period.has_stamped(stamps, old stamps)

    edit stamp = stamps[entries[index].page]
    if period.has_page(stamp) { continue }
    stamp = period.with_page(stamp)
    entries.swap(filled, index)
    filled += 1
  }

  filled
}
