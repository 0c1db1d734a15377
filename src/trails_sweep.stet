// Forgets the bookmarks that have no file left to follow.
//
// This goes number by number, and not trail by trail. A trail whose file is gone may also have a
// group that a set-aside file would take back, and it has to go on as before for those followers.
part of trails

pub fn Trails.sweep(edit self, tree: Tree) {
  // A number goes on following the same file, or else that was gone and it now follows none.
  claim every number: Size {
    was = (old self).file_of(number)
    @file_of(number) == was
      or (@file_of(number) is none and was is some(file) and not tree.has(file))
  }

  thrown_out = @thrown_out(tree)
  if thrown_out.is_empty() { return }
  for number in thrown_out { @followers.forget(number) }

  // A returning backup can leave other files with empty groups, trails and stays. Nothing says
  // whose bookmarks those had, so they all go.
  @end_empty_groups()
  @end_unfollowed_trails()
  @stays.retain((spot, stays) => @named.has(spot) or stays.any(stay => stay.group is not none))
}

// The numbers whose trail's file is gone, and that no set-aside file could take back.
fn Trails.thrown_out(self, tree: Tree) -> List<Size> {
  claim every number in result { @file_of(number) is some(file) and not tree.has(file) }

  var ended = List<Size>()
  for slot, held in @slots {
    if held is some(trail) and not tree.has(trail.file) { ended.push(slot) }
  }

  @followers.numbers_outside(ended, groups_of(@stays))
}

fn Trails.end_empty_groups(edit self) {
  claim @follows_as(old self)

  for _, edit stays in @stays {
    for edit stay in stays {
      if stay.group is some(group) and not @followers.has_members(group) {
        _ = @followers.dissolve(group)
        stay.group = none
      }
    }
  }
}

// The loans go first, since even an empty one keeps the trail that it's on in use.
fn Trails.end_unfollowed_trails(edit self) {
  claim @follows_as(old self)

  for slot in 0..@slots.size {
    if @slots[slot]?.loan is some(group) and not @followers.has_members(group) {
      @drop_waits(slot, 0)
      @end_loan(slot)
    }
  }

  for slot in 0..@slots.size {
    if @slots[slot] is some(trail) and trail.loan is none { @prune(slot) }
  }
}
