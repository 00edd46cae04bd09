import bytes

// `memory_size` rounds up as the allocator does, so this measures a very long list and divides.
pub fn size_in_list<T: Plain>(item: T) -> Size {
  count = 1 << 17
  (bytes.memory_size(List.filled(count, item)) else panic("a plain value can be measured")) / count
}
