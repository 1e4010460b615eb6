type Few = Int where 0 <= it <= 9

data Change { place: u8, removed: Few, added: Few }

test "it behaves like a plain list" (changes: List<Change>) {
  var list = BlockList<Int>.new(each(1, 2)), model = List<Int>(), made = 0
  for change in changes {
    start = Int(change.place) % (model.size + 1)
    count = min(change.removed, model.size - start)
    items = List.filled_by(change.added, i => made + i)
    made += items.size

    around = list.replace(item => model[..start].has(item), count, items)
    expect around == Around { before: model.get(start - 1), after: model.get(start + count) }
    model.replace_range(start, start + count, items)
    expect list.blocks.flatten() == model
    expect list.blocks.all(block => 1 <= block.size <= 2 * list.block_size)
  }
}
