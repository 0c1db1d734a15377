// What's always true of the trails. These definitions are only for claims, and never run.
part of trails

// `named`, `waiting` and `free` agree with the slots, and a trail that has its name has no detour.
spec fn Trails.is_indexed(self) -> Bool {
  (every spot: Spot {
    if @named.get(spot) is some(slot) {
      @held(slot) is some(trail) and trail.spot == spot and trail.detour is none
    }
  })
    and (every spot: Spot {
      if @waiting.get(spot) is some(slot) {
        @held(slot) is some(trail)
          and if trail.is_set_aside {
            trail.former == spot
          } else {
            trail.spot == spot and not @is_named(slot)
          }
      }
    })
    and (every slot in @free { slot < @slots.size and @held(slot) is none })
    and every later in 0..@free.size {
      every earlier in 0..later { @free[earlier] != @free[later] }
    }
}

// A detour leads to a trail that has none, or whose own detour was made later.
spec fn Trails.has_no_cycle(self) -> Bool {
  @ages.size == @slots.size and every slot in 0..@slots.size {
    if @held(slot) is some(trail) { @age_ahead(trail) <= @ages[slot].value }
  }
}

// How many detours have been made since a trail's own.
spec data Age { value: Int } where value >= 0

// This falls with each detour that's followed, down to 0 at the last.
spec fn Trails.age_ahead(self, trail: Trail) -> Int {
  number = trail.detour else return 0
  next = @followers.followed(number) else return 0
  if @has_detour(next) and next < @ages.size { 1 + @ages[next].value } else { 0 }
}

spec fn Trails.held(self, slot: Int) -> Trail? {
  if 0 <= slot < @slots.size { @slots[slot] } else { none }
}

spec fn Trails.has_detour(self, slot: Size) -> Bool {
  @held(slot) is some(trail) and trail.detour is not none
}

spec fn Trails.is_named(self, slot: Size) -> Bool {
  @held(slot) is some(trail) and @named.get(trail.spot) == slot
}

spec fn Trails.is_waiting(self, slot: Size) -> Bool {
  trail = @held(slot) else return false
  if trail.is_set_aside {
    trail.former is some(former) and @waiting.get(former) == slot
  } else {
    @waiting.get(trail.spot) == slot
  }
}

// Whether the slot has a trail that's in neither map.
spec fn Trails.is_loose(self, slot: Size) -> Bool {
  @held(slot) is not none and not @is_named(slot) and not @is_waiting(slot)
}

// Whether `unindex` would leave the trail in neither map.
spec fn Trails.can_come_loose(self, slot: Size) -> Bool {
  @is_loose(slot) or (@held(slot) is some(trail) and trail.is_set_aside)
}

// Whether the trail, if there is one, is between two names.
spec fn Trails.is_lifted(self, lifted: Size?) -> Bool {
  if lifted is some(slot) { @is_loose(slot) and not @has_detour(slot) }
}

// Whether the trails that a change has in hand are still as they were, apart from one.
spec fn Trails.keeps_loose_trails(self, before: Trails, changed: Size) -> Bool {
  every slot: Size {
    if slot != changed and before.held(slot) is some(trail) {
      @held(slot) == trail and if before.is_loose(slot) { @is_loose(slot) }
    }
  }
}
