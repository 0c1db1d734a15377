// What's always true of the trails. These definitions are only for claims, and never run.
part of trails

// `named`, `waiting` and `free` agree with the slots.
spec fn Trails.is_indexed(self) -> Bool {
  (every spot: Spot {
    if @named.get(spot) is some(slot) { @held(slot) is some(trail) and trail.spot == spot }
  })
    and (every spot: Spot {
      if @waiting.get(spot) is some(slot) {
        @held(slot) is some(trail)
          and if trail.is_set_aside {
            trail.former == spot
          } else {
            trail.spot == spot and not @is_named(slot)
          }
      }
    })
    and (every slot in @free { slot < @slots.size and @held(slot) is none })
    and every later in 0..@free.size {
      every earlier in 0..later { @free[earlier] != @free[later] }
    }
}

spec fn Trails.held(self, slot: Int) -> Trail? {
  if 0 <= slot < @slots.size { @slots[slot] } else { none }
}

spec fn Trails.is_named(self, slot: Size) -> Bool {
  @held(slot) is some(trail) and @named.get(trail.spot) == slot
}

// Whether the slot has a trail that's in neither map.
spec fn Trails.is_loose(self, slot: Size) -> Bool {
  @held(slot) is not none and not @is_named(slot) and not @is_waiting(slot)
}

// Whether `unindex` would leave the trail in neither map.
spec fn Trails.can_come_loose(self, slot: Size) -> Bool {
  @is_loose(slot) or (@held(slot) is some(trail) and trail.is_set_aside)
}

// Whether the trail, if there is one, is between two names.
spec fn Trails.is_lifted(self, lifted: Size?) -> Bool {
  if lifted is some(slot) { @is_loose(slot) }
}

// Whether the trails that a change has in hand are still as they were, apart from one.
spec fn Trails.keeps_loose_trails(self, before: Trails, changed: Size) -> Bool {
  every slot: Size {
    if slot != changed and before.held(slot) is some(trail) {
      @held(slot) == trail and if before.is_loose(slot) { @is_loose(slot) }
    }
  }
}
