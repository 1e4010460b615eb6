// An ordered list that stays quick to change in the middle, because it's kept in blocks. A
// SortedSet can't do the sweep's job, since segments have no order apart from where the sweep has
// got to.
part block_list_laws

pub type BlockList<T: Plain> { block_size: BlockSize, blocks: List<List<T>> }
  claim every block in @blocks { block.size > 0 }

pub spec fn BlockList.items(self) -> [T] { joined(@blocks) }

pub type BlockSize = Size where it >= 1

// The items on either side of a change.
pub data Around<T: Plain> { before: T?, after: T? }

pub fn BlockList.new(block_size: BlockSize = 128) -> BlockList<T> {
  claim result.items().size == 0

  BlockList { block_size, blocks: [] }
}

// Passes over the items for which `is_before` holds, which have to come first, and replaces the
// next `count` with `items`.
pub fn BlockList.replace(
  edit self,
  is_before: fn(T) -> Bool,
  count: Size,
  items: [T],
) -> Around<T> {
  spec was = (old self).items()
  spec passed = was.count(is_before)
  claim if was.is_partitioned(is_before) {
    passed + count <= was.size
      and identical(@items(), was[..passed] + items + was[passed + count..])
      and identical(result.before, was.get(passed - 1))
      and identical(result.after, was.get(passed + count))
  }

  at = max(@blocks.partition_point(block => is_before(block[0])) - 1, 0)
  if @blocks.is_empty() { @blocks.push([]) }
  start = @blocks[at].partition_point(is_before)
  spec skipped = joined(@blocks[..at])
  proof split_at_block(@blocks, at)
  proof if was.size > 0 and was.is_partitioned(is_before) {
    search_is_right(@blocks, is_before, at, start)
  }

  prove if was.is_partitioned(is_before) {
    passed == skipped.size + start and (start > 0 or at == 0)
  }

  while @blocks[at].size < start + count {
    invariant at < @blocks.size and identical(joined(@blocks[..at]), skipped)
    invariant identical(was, skipped + @blocks[at] + joined(@blocks[at + 1..]))
    invariant every i, block in @blocks { i == at or block.size > 0 }
    decreases @blocks.size

    spec before = @blocks
    next = @blocks.remove(at + 1)
    @blocks[at].append(next)
    proof split_at_block(before[at + 1..], 0)
    prove identical(@blocks[..at], before[..at]) and identical(@blocks[at + 1..], before[at + 2..])
  }

  spec gathered = @blocks
  @blocks[at].replace_range(start, start + count, copy items)
  prove identical(@blocks[..at], gathered[..at])
    and identical(@blocks[at + 1..], gathered[at + 1..])
  proof split_at_block(@blocks, at)
  proof first_of_rest(@blocks, at + 1)
  around = Around {
    before: @blocks[at].get(start - 1),
    after: @blocks[at].get(start + items.size) else first_in(@blocks, at + 1),
  }

  prove identical(around.after, was.get(skipped.size + start + count))
  tidy(edit @blocks, at, @block_size)
  around
}

fn first_in<T: Plain>(blocks: [List<T>], at: Int) -> T? { (try blocks.get(at))[0] }

// Drops a block that's empty, or splits one that's too long.
fn tidy<T: Plain>(edit blocks: List<List<T>>, at: Int, block_size: BlockSize) {
  proved require 0 <= at < blocks.size
  proved require every i, block in blocks { i == at or block.size > 0 }
  claim every block in blocks { block.size > 0 }
  claim identical(joined(blocks), joined(old blocks))

  if blocks[at].is_empty() {
    _ = blocks.remove(at)
  } else if blocks[at].size > 2 * block_size {
    pieces = blocks[at].chunks(block_size).map(piece => copy piece)
    prove identical(pieces, blocks[at].chunks(block_size).remaining())
    blocks.replace_range(at, at + 1, pieces)
  }
}
