// An ordered list with a cursor. It's kept in short blocks, so that an edit in the middle moves
// only a few items. A SortedMap can't do this job, since strands have no key that fixes their
// order.

// No block is empty, unless it's the only one. The cursor is before item `offset` of block `block`.
pub type BlockList<T> {
  blocks: List<List<T>>,
  max_block_size: Int,
  block: Int = 0,
  offset: Int = 0,
}

pub fn BlockList.new<T>(max_block_size: Int = 128) -> BlockList<T> {
  require max_block_size >= 1

  BlockList { blocks: [[]], max_block_size }
}

// Puts the cursor after the items that pass the test, which have to come before all the others.
pub fn BlockList.seek<T>(edit self, is_before: fn(T) -> Bool) {
  @block = @blocks[..@blocks.size - 1].partition_point(items => is_before(items[items.size - 1]))
  @offset = @blocks[@block].partition_point(is_before)
}

pub fn BlockList.before_cursor<T: Copy>(self) -> T? {
  if @offset > 0 { @blocks[@block][@offset - 1] } else { @blocks.get(@block - 1)?.last() }
}

pub fn BlockList.after_cursor<T: Copy>(self) -> T? {
  @blocks[@block].get(@offset) else @blocks.get(@block + 1)?.first()
}

pub fn BlockList.remove_after_cursor<T: Copy>(edit self) {
  if @offset == @blocks[@block].size {
    @block += 1
    @offset = 0
  }

  @blocks[@block].remove(@offset)
  if @blocks[@block].is_empty() and @blocks.size > 1 { @blocks.remove(@block) }
  if @block == @blocks.size {
    @block -= 1
    @offset = @blocks[@block].size
  }
}

pub fn BlockList.insert_before_cursor<T>(edit self, take item: T) {
  @blocks[@block].insert(@offset, item)
  @offset += 1
  if @blocks[@block].size <= @max_block_size { return }

  half = @blocks[@block].size / 2
  upper = @blocks[@block].split_off(half)
  @blocks.insert(@block + 1, upper)
  if @offset > half {
    @block += 1
    @offset -= half
  }
}
