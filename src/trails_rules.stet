// What's always true of the trails. These definitions are only for claims, and never run.
part of trails

// `named`, `waiting` and `free` agree with the slots.
spec fn Trails.is_indexed(self) -> Bool {
  (every spot: Spot {
    if @named.get(spot) is some(slot) { @held(slot) is some(trail) and trail.spot == spot }
  })
    and (every spot: Spot {
      if @waiting.get(spot) is some(slot) {
        @held(slot) is some(trail) and any wait in trail.waits { wait.spot == spot }
      }
    })
    and (every slot in @free { slot < @slots.size and @held(slot) is none })
    and every later in 0..@free.size {
      every earlier in 0..later { @free[earlier] != @free[later] }
    }
}

spec fn Trails.held(self, slot: Int) -> Trail? {
  if 0 <= slot < @slots.size { @slots[slot] } else { none }
}

spec fn Trails.is_named(self, slot: Size) -> Bool {
  @held(slot) is some(trail) and @named.get(trail.spot) == slot
}

// Whether the trail is between two names.
spec fn Trails.is_lifted(self, slot: Size) -> Bool {
  @held(slot) is not none and not @is_named(slot)
}

// The latest version of a number's file, which may be gone.
pub spec fn Trails.file_of(self, number: Size) -> FileId? {
  slot = @followers.followed(number) else return none
  @held(slot)?.file
}

spec fn Trails.follows_as(self, before: Trails) -> Bool {
  every number: Size { @file_of(number) == before.file_of(number) }
}
