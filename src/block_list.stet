// An ordered list that stays quick to change in the middle, because it's kept in blocks. A
// SortedSet can't do the sweep's job, since segments have no order apart from where the sweep has
// got to.

// No block is empty.
pub type BlockList<T: Plain> { block_size: BlockSize, blocks: List<List<T>> }

pub type BlockSize = Size where it >= 1

// The items on either side of a change.
pub data Around<T: Plain> { before: T?, after: T? }

pub fn BlockList.new(block_size: BlockSize = 128) -> BlockList<T> {
  BlockList { block_size, blocks: [] }
}

// Passes over the items for which `is_before` holds, which have to come first, and replaces the
// next `count` with `items`.
pub fn BlockList.replace(
  edit self,
  is_before: fn(T) -> Bool,
  count: Size,
  items: [T],
) -> Around<T> {
  at = max(@blocks.partition_point(block => is_before(block[0])) - 1, 0)
  if @blocks.is_empty() { @blocks.push([]) }
  start = @blocks[at].partition_point(is_before)
  while @blocks[at].size < start + count {
    decreases @blocks.size

    next = @blocks.remove(at + 1)
    @blocks[at].append(next)
  }

  @blocks[at].replace_range(start, start + count, copy items)
  around = Around {
    before: @blocks[at].get(start - 1),
    after: @blocks[at].get(start + items.size) else @first_in(at + 1),
  }

  @tidy(at)
  around
}

fn BlockList.first_in(self, at: Int) -> T? { (try @blocks.get(at))[0] }

// Drops a block that's empty, or splits one that's too long.
fn BlockList.tidy(edit self, at: Int) {
  if @blocks[at].is_empty() {
    _ = @blocks.remove(at)
  } else if @blocks[at].size > 2 * @block_size {
    pieces = @blocks[at].chunks(@block_size).map(piece => copy piece)
    @blocks.replace_range(at, at + 1, pieces)
  }
}
