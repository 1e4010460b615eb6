// Proves that the links go round each junction in one cycle, however many lines are detached.
part of links

pub spec fn Links.has(self, side: Side) -> Bool {
  0 <= side < @starts.size and @starts[side] is not none
}

pub spec fn Links.is_sound(self) -> Bool {
  @starts.size % 2 == 0
    and @next.size == @starts.size
    and @previous.size == @starts.size
    and @places.size == @starts.size
    and @are_joined_up()
    and @skip_nothing()
}

// Each spoke has one before it and one after it, at the same junction.
spec fn Links.are_joined_up(self) -> Bool {
  opaque

  every side in 0..@starts.size {
    if @has(side) { @is_joined_up(side) }
  }
}

spec fn Links.is_joined_up(self, side: Side) -> Bool {
  opaque

  clockwise = @next.get(opposite(side)) else return false
  arriving = @previous.get(side) else return false
  @starts.get(clockwise) == @starts.get(side)
    and @previous.get(clockwise) == opposite(side)
    and @starts.get(opposite(arriving)) == @starts.get(side)
    and @next.get(arriving) == side
}

// No spoke lies between another and the next one clockwise.
spec fn Links.skip_nothing(self) -> Bool {
  opaque

  every side in 0..@starts.size {
    every other in 0..@starts.size {
      if @has(side) and other != side and @starts[other] == @starts[side] {
        @passes_by(side, other)
      }
    }
  }
}

spec fn Links.passes_by(self, side: Side, other: Side) -> Bool {
  (from, place) = (@places.get(side) else 0, @places.get(other) else 0)
  to = @places.get(@next.get(opposite(side)) else 0) else 0
  if to < from { place <= to or from < place } else { from < place <= to }
}

// Whether a walk that arrives by each of a fan's lines leaves by the one before it.
pub spec fn Links.goes_round(self, fan: [Spoke]) -> Bool {
  every at in 0..fan.size { @next.get(opposite(after(fan, at).side)) == fan[at].side }
}

pub spec fn after(fan: [Spoke], at: Int) -> Spoke {
  require 0 <= at < fan.size

  if at + 1 == fan.size { fan[0] } else { fan[at + 1] }
}

// Whether the line is gone from the junction that `side` arrives at. Only the side that led into it
// there goes on another way.
pub spec fn Links.bypasses(self, before: Links, side: Side) -> Bool {
  before.has(opposite(side))
    and @starts == before.starts.with_item_at(opposite(side), none)
    and @next.size == before.next.size
    and every other, onward in before.next {
      if @has(opposite(other)) {
        @next[other] == if onward == opposite(side) { before.next.get(side) else 0 } else { onward }
      }
    }
}

spec fn Links.has_place(self, fan: [Spoke], at: Int) -> Bool {
  require 0 <= at < fan.size

  (side, arriving) = (fan[at].side, opposite(after(fan, at).side))
  @starts.get(side) == some(some(fan[at].from))
    and @places.get(side) == at
    and @next.get(arriving) == side
    and @previous.get(side) == arriving
}

// Whether nothing has changed for the sides that aren't in the fan.
spec fn Links.differs_only_at(self, before: Links, fan: [Spoke]) -> Bool {
  every side in 0..before.starts.size {
    if not fan.any(spoke => spoke.side == side) {
      @starts.get(side) == before.starts.get(side)
        and @places.get(side) == before.places.get(side)
        and @next.get(opposite(side)) == before.next.get(opposite(side))
        and @previous.get(side) == before.previous.get(side)
    }
  }
}

proof fn attaching_is_sound(before: Links, now: Links, fan: [Spoke]) {
  require before.is_sound(),
    now.differs_only_at(before, fan),
    every at in 0..fan.size { now.has_place(fan, at) }
  require now.starts.size == before.starts.size,
    now.next.size == now.starts.size,
    now.previous.size == now.starts.size,
    now.places.size == now.starts.size
  require every spoke in fan {
    not before.has(spoke.side) and spoke.from == fan[0].from and not before.starts.has(spoke.from)
  }

  claim now.is_sound()

  prove every at in 0..fan.size { now.is_joined_up(fan[at].side) } by {
    prove now.has_place(fan, at)
      and now.has_place(fan, if at == 0 { fan.size - 1 } else { at - 1 })
      and now.has_place(fan, if at + 1 == fan.size { 0 } else { at + 1 })
  }

  prove now.are_joined_up()
  prove every at in 0..fan.size {
    every other in 0..fan.size {
      if other != at { now.passes_by(fan[at].side, fan[other].side) }
    }
  } by {
    prove now.has_place(fan, at)
      and now.has_place(fan, other)
      and now.has_place(fan, if at == 0 { fan.size - 1 } else { at - 1 })
  }
}

proof fn detaching_is_sound(before: Links, now: Links, gone: Side) {
  require before.is_sound(), before.has(gone)
  require now.starts == before.starts.with_item_at(gone, none), now.places == before.places

  spec (arriving, leaving) = (before.previous[gone], before.next[opposite(gone)])

  require if leaving == gone {
    now.next == before.next and now.previous == before.previous
  } else {
    0 <= arriving < before.next.size
      and 0 <= leaving < before.next.size
      and now.next == before.next.with_item_at(arriving, leaving)
      and now.previous == before.previous.with_item_at(leaving, arriving)
  }

  claim now.is_sound()

  prove every side in 0..now.starts.size {
    if now.has(side) { now.is_joined_up(side) }
  }

  prove every side in 0..now.starts.size {
    every other in 0..now.starts.size {
      if now.has(side) and other != side and now.starts[other] == now.starts[side] {
        now.passes_by(side, other)
      }
    }
  }
}

// A walk goes on from the junction that it arrived at, and can be followed backward.
pub proof fn leads_on(links: Links, side: Side) {
  require links.is_sound(), links.has(opposite(side))
  claim 0 <= side < links.next.size and links.has(links.next[side])
  claim links.starts[links.next[side]] == links.starts[opposite(side)]
    and links.previous[links.next[side]] == side
}
