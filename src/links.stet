// Joins the sides of the lines into loops. A loop keeps one face on its left all the way round.

import ./junctions { Spoke, Side, fans_of, is_in_order, opposite }

pub type Links { next: List<Side>, previous: List<Side> }

// A walk that arrives at a junction leaves by the next spoke clockwise, which is the sharpest left.
pub fn Links.new(spokes: [Spoke]) -> Links {
  proved require is_in_order(spokes)

  var links = Links { next: List.filled(spokes.size, 0), previous: List.filled(spokes.size, 0) }
  for fan in fans_of(spokes) {
    for at, spoke in fan {
      links.join(opposite(fan[(at + 1) % fan.size].side), spoke.side)
    }
  }

  links
}

fn Links.join(edit self, arriving: Side, leaving: Side) {
  @next[arriving] = leaving
  @previous[leaving] = arriving
}

// Takes a line out of the fan that `side` arrives at. Returns false if no other line ends there.
pub fn Links.detach(edit self, side: Side) -> Bool {
  if @next[side] == opposite(side) { return false }
  @join(@previous[opposite(side)], @next[side])
  true
}

// Visits the sides of a loop in order, beginning with `start`.
pub fn Links.walk(self, start: Side, visit: fn(Side)) {
  var side = start
  for _ in 0..@next.size {
    visit(side)
    side = @next[side]
    if side == start { return }
  }

  panic("every side is on a loop")
}
