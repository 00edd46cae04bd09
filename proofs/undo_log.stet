// What the undo log means, and the lemmas about it.
part of memory

// The first `count` checkpoints' marks are in order, and below `limit`.
internal spec fn are_marks(checkpoints: [Checkpoint], count: Int, limit: Int) -> Bool {
  count <= checkpoints.size and every j in 0..count {
    checkpoints[j].mark < limit and every i in 0..j { checkpoints[i].mark <= checkpoints[j].mark }
  }
}

// The checkpoints are as they were, apart from the marks of the first `count`.
spec fn has_new_marks(checkpoints: [Checkpoint], was: [Checkpoint], count: Int) -> Bool {
  checkpoints.size == was.size and every at in 0..was.size {
    checkpoints[at].position == was[at].position
      and checkpoints[at].lowest_depth == was[at].lowest_depth
      and checkpoints[at].machine_index == was[at].machine_index
      and (at < count or checkpoints[at].mark == was[at].mark)
  }
}

// Each entry is for a real page, and has a slot of the pool to itself.
spec fn has_own_slots(entries: [Entry], pages: Int) -> Bool {
  every j in 0..entries.size {
    entries[j].page < pages
      and entries[j].slot < entries.size
      and every i in 0..j { entries[i].slot != entries[j].slot }
  }
}

// No stamp is from a later period than this one.
spec fn are_stamps(stamps: [Int], period: Int) -> Bool {
  every stamp in stamps { 0 <= stamp < period + period_step }
}

// The first `size` entries are one for each page that's flagged.
spec fn has_flags(stamps: [Int], entries: [Entry], size: Int) -> Bool {
  Filling.start.is_shown(stamps, entries, size)
}

// The first entry in `from..to` that's for the page, or `to` if there's none.
spec fn oldest_copy(entries: [Entry], from: Int, to: Int, page: Int) -> Int {
  opaque

  require 0 <= from <= to <= entries.size
  decreases to - from
  claim from <= result <= to and (result == to or entries[result].page == page)
  claim every i in from..result { entries[i].page != page }

  if from == to or entries[from].page == page { return from }
  oldest_copy(entries, from + 1, to, page)
}

spec fn oldest_slot(entries: [Entry], from: Int, to: Int, page: Int) -> Int? {
  require 0 <= from <= to <= entries.size

  at = oldest_copy(entries, from, to, page)
  if at < to { entries[at].slot } else { none }
}

// What a byte was at `mark`. That's in its page's oldest copy since then, if the page has one.
spec fn byte_at(
  entries: [Entry],
  mark: Int,
  end: Int,
  pool: [u8],
  bytes: [u8],
  address: Int,
) -> u8 {
  require 0 <= mark <= end <= entries.size and 0 <= address < bytes.size

  slot = oldest_slot(entries, mark, end, address / page_size) else return bytes[address]
  pool.get(slot * page_size + address % page_size) else 0
}

// The bytes at each mark from 0 to `last`.
spec fn past_up_to(
  last: Int,
  entries: [Entry],
  end: Int,
  pool: [u8],
  bytes: [u8],
) -> List<List<u8>> {
  opaque

  require 0 <= last <= end <= entries.size
  claim result.size == last + 1
  claim every mark in 0..last + 1 { result[mark].size == bytes.size }
  claim every mark in 0..last + 1 {
    every address in 0..bytes.size {
      result[mark][address] == byte_at(entries, mark, end, pool, bytes, address)
    }
  }

  range_list(0, last + 1).map(mark => {
    range_list(0, bytes.size).map(address => byte_at(entries, mark, end, pool, bytes, address))
  })
}

// The entries in `from..end` are still those of the log that it `was`.
spec fn is_untouched(entries: [Entry], was: [Entry], from: Int, end: Int) -> Bool {
  0 <= from
    and end <= entries.size
    and entries.size == was.size
    and every i in from..end { entries[i] == was[i] }
}

// A merge has written `from..to` of `entries`, and has `next..end` of the log that it `was` left to
// read. Together those give each page the copy that it had at `mark`.
spec fn is_merged(
  entries: [Entry],
  from: Int,
  to: Int,
  was: [Entry],
  mark: Int,
  next: Int,
  end: Int,
) -> Bool {
  0 <= from <= to <= entries.size and 0 <= mark <= next <= end <= was.size and every page: Size {
    (oldest_slot(entries, from, to, page) else oldest_slot(was, next, end, page))
      == oldest_slot(was, mark, end, page)
  }
}

spec fn Filling.mark(self) -> Int {
  if self is :later(_, mark) { mark } else { 0 }
}

// The stamps show just the pages that this period has before `end`, and each has one entry there.
spec fn Filling.is_shown(self, stamps: [Int], entries: [Entry], end: Int) -> Bool {
  @mark() <= end <= entries.size
    and end - @mark() == stamps.count(stamp => @has_page(stamp))
    and every page in 0..stamps.size {
      @has_page(stamps[page]) == (oldest_copy(entries, @mark(), end, page) < end)
    }
}

// Filling the start's period changes only flags, and filling a later one changes none.
spec fn Filling.has_stamped(self, stamps: [Int], was: [Int]) -> Bool {
  stamps.size == was.size and match self {
    :start => every page in 0..stamps.size { unflagged(stamps[page]) == unflagged(was[page]) }
    :later(period, _) => flag_count(stamps) == flag_count(was) and every page in 0..stamps.size {
      is_flagged(stamps[page]) == is_flagged(was[page])
        and (stamps[page] == was[page] or unflagged(stamps[page]) == period)
    }
  }
}

spec fn flag_count(stamps: [Int]) -> Int { stamps.count(stamp => Filling.start.has_page(stamp)) }

// The entries in `size..filled` stand in for those that `was` had in `from..end`, for an undo to
// `mark`. Nothing outside `size..end` has moved.
spec fn has_added(
  entries: [Entry],
  was: [Entry],
  mark: Int,
  size: Int,
  filled: Int,
  from: Int,
  end: Int,
) -> Bool {
  0 <= mark <= size <= filled <= end <= entries.size
    and size <= from <= end
    and is_untouched(entries, was, 0, size)
    and is_untouched(entries, was, end, entries.size)
    and every page: Size {
      oldest_slot(entries, mark, filled, page)
        == (oldest_slot(was, mark, size, page) else oldest_slot(was, from, end, page))
    }
}

// A Memory is unique, so a claim can't step a machine on one without this.
internal fn Memory.duplicate(self) -> Memory {
  claim identical(result, self)

  Memory {
    bytes: @bytes,
    stamps: @stamps,
    period: @period,
    entries: @entries,
    log_size: @log_size,
    flagged_size: @flagged_size,
    merged_size: @merged_size,
    pool: @pool,
    capacity: @capacity,
    seal: @seal,
    past: @past,
  }
}
