// Joins the sides of the lines into loops. A loop keeps one face on its left all the way round.
part link_laws

import ./geometry { Point }
import ./junctions { Spoke, Side, fans_of, is_in_order, opposite }

pub type Links {
  pub readonly next: List<Side>,
  pub readonly previous: List<Side>,
  // The junction that each side leaves, or none once it's detached from that.
  pub readonly starts: ProofOnly<List<Point?>>,
  // Where each side's spoke was in its fan.
  places: ProofOnly<List<Int>>,
}

// A walk that arrives at a junction leaves by the next spoke clockwise, which is the sharpest left.
pub fn Links.new(spokes: [Spoke]) -> Links {
  proved require is_in_order(spokes) and spokes.size % 2 == 0
  proved require every spoke in spokes { 0 <= spoke.side < spokes.size }
  claim result.is_sound() and result.starts.size == spokes.size
  claim every spoke in spokes { result.starts[spoke.side] == spoke.from }
  claim every fan in fans_of(spokes) { result.goes_round(fan) }

  var links = Links {
    next: List.filled(spokes.size, 0),
    previous: List.filled(spokes.size, 0),
    starts: proof_only(List<Point?>.filled(spokes.size, none)),
    places: proof_only(List.filled(spokes.size, 0)),
  }

  fans = fans_of(spokes)
  for done, fan in fans {
    invariant links.is_sound() and links.starts.size == spokes.size
    invariant every spoke in spokes {
      links.starts[spoke.side]
        == if done == fans.size or spoke.from < fans[done][0].from {
          some(spoke.from)
        } else {
          none
        }
    }

    invariant every start in links.starts {
      if start is some(point) { done == fans.size or point < fans[done][0].from }
    }

    invariant every i in 0..done { links.goes_round(fans[i]) }

    links.attach(fan)
  }

  links
}

fn Links.attach(edit self, fan: [Spoke]) {
  proved require @is_sound() and is_in_order(fan)
  proved require every spoke in fan {
    0 <= spoke.side < @starts.size
      and @starts[spoke.side] is none
      and spoke.from == fan[0].from
      and not @starts.has(spoke.from)
  }

  claim @is_sound() and @goes_round(fan) and @starts.size == old @starts.size
  claim every spoke in fan { @starts[spoke.side] == spoke.from }
  claim @differs_only_at(old self, fan)

  for at, spoke in fan {
    invariant @next.size == old @next.size
      and @previous.size == @next.size
      and @starts.size == @next.size
      and @places.size == @next.size
    invariant every i in 0..at { @has_place(fan, i) }

    @join(opposite(fan[(at + 1) % fan.size].side), spoke.side)
    @starts = proof_only(@starts.with_item_at(spoke.side, some(spoke.from)))
    @places = proof_only(@places.with_item_at(spoke.side, at))
  }

  proof attaching_is_sound(old self, self, fan)
}

fn Links.join(edit self, arriving: Side, leaving: Side) {
  @next[arriving] = leaving
  @previous[leaving] = arriving
}

// Takes a line out of the fan that `side` arrives at. Returns false if no other line ends there.
pub fn Links.detach(edit self, side: Side) -> Bool {
  proved require @is_sound() and @has(opposite(side))
  claim @is_sound() and @bypasses(old self, side)
  claim result == @starts.has((old @starts)[opposite(side)])

  @starts = proof_only(@starts.with_item_at(opposite(side), none))
  if @next[side] == opposite(side) { return false }

  @join(@previous[opposite(side)], @next[side])

  // The gap is closed, so a walk round the fan still passes every other line.
  proof detaching_is_sound(old self, self, opposite(side))
  true
}

// Visits the sides of a loop in order, beginning with `start`.
pub fn Links.walk(self, start: Side, visit: fn(Side)) {
  var side = start
  for _ in 0..@next.size {
    visit(side)
    side = @next[side]
    if side == start { return }
  }

  panic("every side is on a loop")
}
