// A machine's memory, with an undo log of whole pages.
//
// Time is split into periods, one for each checkpoint. The first write to a page in a period copies
// the page to the log, so a period's entries are what it takes to get back to where it began.

pub const page_size = 256

// The pool's page `slot` holds what the memory's page `page` had before it was written.
type Entry { page: Size, slot: Size }

// It's unique, and callers can't make one, so a machine can't get round the log by replacing it.
pub unique type Memory {
  pub readonly bytes: List<u8>,
  // A page has been saved in this period if its stamp is `period`. So starting a period doesn't
  // have to clear anything.
  stamps: List<Int>,
  period: Int,
  // The first `log_size` entries are the log, oldest first. The rest only hold free slots.
  entries: List<Entry>,
  internal readonly log_size: Size,
  pool: List<u8>,
  // The most entries that the budget has room for.
  internal readonly capacity: Size,
} where entries.size <= capacity

internal fn page_count(memory_size: Size) -> Size { memory_size.ceil_div(page_size) }

internal fn Memory.new(take bytes: List<u8>, capacity: Size) -> Memory {
  var entries = List<Entry>(), pool = List<u8>()
  entries.reserve_exact(capacity)
  pool.reserve_exact(capacity * page_size)
  stamps = List.filled(page_count(bytes.size), 0)
  Memory { bytes, stamps, period: 1, entries, log_size: 0, pool, capacity }
}

// Stores one byte. To read, use `bytes`.
pub inline fn Memory.write(edit self, address: Int, byte: u8) {
  require 0 <= address < @bytes.size
  claim @bytes == (old @bytes)[..address] + [byte] + (old @bytes)[address + 1..]

  @save_once(address / page_size)
  @bytes[address] = byte
}

// Stores several bytes, such as a number's `le_bytes()`. They may cross pages.
pub inline fn Memory.write_bytes(edit self, address: Int, bytes: [u8]) {
  require 0 <= address <= @bytes.size - bytes.size
  claim @bytes == (old @bytes)[..address] + bytes + (old @bytes)[address + bytes.size..]

  if bytes.is_empty() { return }
  end = address + bytes.size
  for page in address / page_size..=(end - 1) / page_size { @save_once(page) }
  @bytes[address..end].copy_from(bytes)
}

inline fn Memory.save_once(edit self, page: Size) {
  if @stamps[page] != @period { @save(page) }
}

fn Memory.save(edit self, page: Size) {
  if @log_size == @entries.size {
    @entries.push(Entry { page, slot: @entries.size })
    @pool.grow_by(page_size, 0)
  }

  @entries[@log_size].page = page
  (at, saved_at, size) = @locate(@entries[@log_size])
  @pool[saved_at..saved_at + size].copy_from(@bytes[at..at + size])
  @log_size += 1
  @stamps[page] = @period
}

// Returns where an entry's page is in memory and in the pool, and its size. The memory's last page
// may be short.
fn Memory.locate(self, entry: Entry) -> (Int, Int, Int) {
  at = entry.page * page_size
  (at, entry.slot * page_size, min(page_size, @bytes.size - at))
}

// Starts a period, and returns the mark that `undo_to` takes to come back here.
internal fn Memory.begin_period(edit self) -> Size {
  @period += 1
  @log_size
}

// Puts back the bytes as they were at a mark, and starts that period again. Later marks are void.
internal fn Memory.undo_to(edit self, mark: Size) {
  require mark <= @log_size
  claim never allocates

  for index in reverse mark..@log_size {
    (at, saved_at, size) = @locate(@entries[index])
    @bytes[at..at + size].copy_from(@pool[saved_at..saved_at + size])
  }

  @log_size = mark
  @period += 1
}

// Merges periods, so that only the marks in `kept` are left, and updates those marks. They have to
// be in order, starting at 0.
//
// A merged period only needs its oldest copy of each page. The other copies' slots become free, and
// no page's bytes are moved.
internal fn Memory.keep_marks(edit self, edit kept: [Size]) {
  var size = 0
  for at in 0..kept.size {
    end = if at + 1 < kept.size { kept[at + 1] } else { @log_size }
    start = replace(edit kept[at], size)
    @period += 1
    for index in start..end {
      page = @entries[index].page
      if @stamps[page] == @period { continue }
      @stamps[page] = @period
      @entries.swap(size, index)
      size += 1
    }
  }

  @log_size = size
}
