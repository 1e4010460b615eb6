// Ties a list's blocks to its items.
part of block_list

spec fn joined<T: Exact>(blocks: [List<T>]) -> [T] { blocks.flat_map(block => block) }

proof fn split_at_block<T: Exact>(blocks: [List<T>], at: Int) {
  require 0 <= at < blocks.size
  claim identical(joined(blocks), joined(blocks[..at]) + blocks[at] + joined(blocks[at + 1..]))
}

// If the items that pass a test come first, their count is where the test begins to fail.
proof fn count_of_partition<T: Exact>(items: [T], passes: fn(T) -> Bool, at: Int) {
  require items.is_partitioned(passes), 0 <= at <= items.size
  require at == 0 or passes(items[at - 1]), at == items.size or not passes(items[at])
  claim items.count(passes) == at
}

proof fn first_of_rest<T: Exact>(blocks: [List<T>], at: Int) {
  require 0 <= at <= blocks.size, at == blocks.size or blocks[at].size > 0
  claim if at == blocks.size {
    joined(blocks[at..]).size == 0
  } else {
    joined(blocks[at..]).size > 0 and identical(joined(blocks[at..])[0], blocks[at][0])
  }
}

// Searching the blocks' first items, and then one block, finds the same place as searching them
// all.
proof fn search_is_right<T: Exact>(blocks: [List<T>], passes: fn(T) -> Bool, at: Int, start: Int) {
  require joined(blocks).is_partitioned(passes), every block in blocks { block.size > 0 }
  require 0 <= at < blocks.size, 0 <= start <= blocks[at].size
  require at == 0 or passes(blocks[at][0])
  require at + 1 == blocks.size or not passes(blocks[at + 1][0]) or not passes(blocks[at][0])
  require start == 0 or passes(blocks[at][start - 1])
  require start == blocks[at].size or not passes(blocks[at][start])
  claim joined(blocks).count(passes) == joined(blocks[..at]).size + start
  claim start > 0 or at == 0

  (all, skipped) = (joined(blocks), joined(blocks[..at]).size)
  first_of_rest(blocks, at + 1)
  count_of_partition(all, passes, skipped + start)
}
