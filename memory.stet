// A machine's memory, with an undo log of whole pages.
//
// Time is split into periods, one for each checkpoint. The first write to a page in a period copies
// the page to the log, so a period's entries are what it takes to get back to where it began.

part proofs/undo_log

pub const page_size = 256

// The pool's page `slot` holds what the memory's page `page` had before it was written.
type Entry { page: Size, slot: Size }

sealed Unmeasurable

// It's unique, and callers can't make one, so a machine can't get round the log by replacing it.
pub unique type Memory {
  pub readonly bytes: List<u8>,
  // A page has been saved in this period if its stamp is `period`. So starting a period doesn't
  // have to clear anything.
  stamps: List<Int>,
  period: Int,
  // The first `log_size` entries are the log, oldest first. The rest only hold free slots.
  entries: List<Entry>,
  internal readonly log_size: Size,
  pool: List<u8>,
  // The most entries that the budget has room for.
  internal readonly capacity: Size,
  // `bytes.memory_size` sees into private fields, unless the type holds a seal. A machine that
  // could measure the log would run differently in a replay.
  seal: Unmeasurable<Bool>,
  // For proofs, the bytes that each mark goes back to. The last is where this period began.
  internal readonly past: ProofOnly<List<List<u8>>>,
} where entries.size <= capacity
  claim @stamps.size == (@bytes.size + page_size - 1) / page_size
  claim 1 <= @past.size <= @log_size + 1 and @log_size <= @entries.size
  claim @pool.size == @entries.size * page_size and has_own_slots(@entries, @stamps.size)

  // A stamp never makes a write skip a page that this period hasn't saved.
  claim every stamp in @stamps { stamp <= @period }
  claim every page in 0..@stamps.size {
    if @stamps[page] == @period {
      oldest_copy(@entries, @past.size - 1, @log_size, page) < @log_size
    }
  }

  // A period saves each page at most once, and has room to save them all.
  claim @log_size - (@past.size - 1) == @stamps.count(stamp => stamp == @period)
  claim @past.size - 1 + @stamps.size <= @capacity

  // The log holds all that it takes to get back to each mark.
  claim every mark in 0..@past.size { @past[mark].size == @bytes.size }
  claim every mark in 0..@past.size {
    every address in 0..@bytes.size {
      @past[mark][address] == byte_at(@entries, mark, @log_size, @pool, @bytes, address)
    }
  }

internal fn page_count(memory_size: Size) -> Size { memory_size.ceil_div(page_size) }

internal fn Memory.new(take bytes: List<u8>, capacity: Size) -> Memory {
  proved require capacity >= page_count(bytes.size)
  claim result.bytes == bytes and result.past == [bytes] and result.capacity == capacity

  var entries = List<Entry>(), pool = List<u8>()
  entries.reserve_exact(capacity)
  pool.reserve_exact(capacity * page_size)
  stamps = List.filled(page_count(bytes.size), 0)
  seal = Unmeasurable(true)
  past: ProofOnly<List<List<u8>>> = proof_only([bytes])
  Memory { bytes, stamps, period: 1, entries, log_size: 0, pool, capacity, seal, past }
}

// Stores one byte. To read, use `bytes`.
pub inline fn Memory.write(edit self, address: Int, byte: u8) {
  require 0 <= address < @bytes.size
  claim @bytes == (old @bytes)[..address] + [byte] + (old @bytes)[address + 1..]

  // History is never too full for a write.
  claim never panics

  @save_once(address / page_size)
  @bytes[address] = byte
}

// Stores several bytes, such as a number's `le_bytes()`. They may cross pages.
pub inline fn Memory.write_bytes(edit self, address: Int, bytes: [u8]) {
  require 0 <= address <= @bytes.size - bytes.size
  claim @bytes == (old @bytes)[..address] + bytes + (old @bytes)[address + bytes.size..]
  claim never panics

  if bytes.is_empty() { return }
  end = address + bytes.size
  for page in address / page_size..=(end - 1) / page_size {
    invariant every saved in address / page_size..page { @stamps[saved] == @period }

    @save_once(page)
  }

  @bytes[address..end].copy_from(bytes)
}

inline fn Memory.save_once(edit self, page: Size) {
  if @stamps[page] != @period { @save(page) }
}

fn Memory.save(edit self, page: Size) {
  proved require page < @stamps.size and @stamps[page] != @period
  claim @stamps == (old @stamps).with_item_at(page, @period)

  if @log_size == @entries.size {
    @entries.push(Entry { page, slot: @entries.size })
    @pool.grow_by(page_size, 0)
  }

  @entries[@log_size].page = page
  (at, saved_at, size) = locate(@entries[@log_size], @bytes.size)
  @pool[saved_at..saved_at + size].copy_from(@bytes[at..at + size])
  @log_size += 1
  @stamps[page] = @period
}

// Returns where an entry's page is in memory and in the pool, and its size. The memory's last page
// may be short.
fn locate(entry: Entry, memory_size: Size) -> (Int, Int, Int) {
  at = entry.page * page_size
  (at, entry.slot * page_size, min(page_size, memory_size - at))
}

// Starts a period, and returns the mark that `undo_to` takes to come back here.
internal fn Memory.begin_period(edit self) -> Size {
  proved require @log_size + page_count(@bytes.size) <= @capacity
  claim result == @past.size - 1 and @past[result] == @bytes
  claim @past.size >= old @past.size
  claim every mark in 0..old @past.size { @past[mark] == (old @past)[mark] }

  @period += 1
  @past = proof_only(past_up_to(@log_size, @entries, @log_size, @pool, @bytes))
  @log_size
}

// Puts back the bytes as they were at a mark, and starts that period again. Later marks are void.
internal fn Memory.undo_to(edit self, mark: Size) {
  require mark <= @log_size
  proved require mark < @past.size
  claim @bytes == (old @past)[mark] and @past == (old @past)[..=mark]
  claim never allocates

  for index in reverse mark..@log_size {
    invariant every address in 0..@bytes.size {
      @bytes[address] == byte_at(@entries, index, @log_size, @pool, old @bytes, address)
    }

    (at, saved_at, size) = locate(@entries[index], @bytes.size)
    @bytes[at..at + size].copy_from(@pool[saved_at..saved_at + size])
  }

  @log_size = mark
  @past = proof_only(@past[..=mark])
  @period += 1
}

// Merges periods, so that only the marks in `kept` are left, and updates those marks. They have to
// be in order, starting at 0.
//
// A merged period only needs its oldest copy of each page. The other copies' slots become free, and
// no page's bytes are moved.
internal fn Memory.keep_marks(edit self, edit kept: [Size]) {
  proved require kept.size >= 1 and kept[0] == 0 and are_marks(kept, @past.size)
  claim kept[0] == 0 and are_marks(kept, @past.size) and kept[kept.size - 1] == @past.size - 1
  claim every at in 0..kept.size { @past[kept[at]] == (old @past)[(old kept)[at]] }

  var size = 0
  for at in 0..kept.size {
    spec next = if at < kept.size { (old kept)[at] } else { @log_size }

    invariant size <= next
      and @entries.size == old @entries.size
      and @stamps.size == old @stamps.size
    invariant every k in at..kept.size { kept[k] == (old kept)[k] }
    invariant kept[0] == 0 and are_marks(kept[..at], size + 1)
    invariant if at > 0 {
      kept[at - 1] <= (old kept)[at - 1]
        and size - kept[at - 1] == @stamps.count(stamp => stamp == @period)
    }

    invariant every k in 0..at {
      is_merged(@entries, kept[k], size, old @entries, (old kept)[k], next, @log_size)
    }

    end = if at + 1 < kept.size { kept[at + 1] } else { @log_size }
    start = replace(edit kept[at], size)
    @period += 1
    for index in start..end {
      invariant kept[at] <= size <= index
        and @entries.size == old @entries.size
        and @stamps.size == old @stamps.size
      invariant size - kept[at] == @stamps.count(stamp => stamp == @period)
      invariant every i in index..@log_size { @entries[i] == (old @entries)[i] }
      invariant every stamp in @stamps { stamp <= @period }
      invariant every page in 0..@stamps.size {
        (@stamps[page] == @period) == (oldest_copy(@entries, kept[at], size, page) < size)
      }

      invariant every k in 0..at + 1 {
        is_merged(@entries, kept[k], size, old @entries, (old kept)[k], index, @log_size)
      }

      page = @entries[index].page
      if @stamps[page] == @period { continue }
      @stamps[page] = @period
      @entries.swap(size, index)
      size += 1
    }
  }

  @log_size = size
  @past = proof_only(past_up_to(kept[kept.size - 1], @entries, size, @pool, @bytes))
}
