// The trails' part of an image. Free slots are left out, and the indexes are built again on
// opening.
//
// A right checksum doesn't show that a volume wrote the image, so opening checks each thing that a
// later change takes for granted.
part of trails

// `rows` has the followers of each of `trails`, and then one more row if any numbers are forgotten.
pub type TrailsImage {
  trails: List<TrailImage>,
  rows: List<RowImage>,
  stays: Map<Spot, List<Stay>>,
}

// The forgotten numbers belong to no trail. Sweeps came after the format was fixed, so they go in a
// last row and not in a new field. Older images then still open, and an image with nothing
// forgotten has the same bytes as it had before sweeps.
fn TrailsImage.add_forgotten(edit self, take forgotten: RowImage) {
  if not forgotten.is_empty() { @rows.push(forgotten) }
}

fn TrailsImage.take_forgotten(edit self) -> RowImage {
  if @rows.size > @trails.size { @rows.remove(@rows.size - 1) } else { [] }
}

data TrailImage { trail: Trail, is_named: Bool }

// An image stores its fields' names, so these two keep the ones that they had first.
pub TrailsImage is Bytes { stays as "parked" }
pub Trail is Bytes { made_way as "is_set_aside" }
pub Wait is Bytes
pub Stay is Bytes

pub fn Trails.image(self) -> TrailsImage {
  var trails = List<TrailImage>(), slots = List<Size>(), all_stays = @stays
  for slot, held in @slots {
    trail = held else continue
    trails.push(TrailImage { trail, is_named: @named.get(trail.spot) == slot })
    slots.push(slot)
  }

  (rows, positions) = @followers.image(slots)
  for edit saved in trails {
    saved.trail.loan = saved.trail.loan.map(group => positions.of(group))
  }

  for _, edit stays in all_stays {
    for edit stay in stays { stay.group = stay.group.map(group => positions.of(group)) }
  }

  var image = TrailsImage { trails, rows, stays: all_stays }
  image.add_forgotten(@followers.forgotten())
  image
}

// Returns none if the image disagrees with itself or with the tree.
pub fn Trails.open(take image: TrailsImage, tree: Tree) -> Trails? {
  forgotten = image.take_forgotten()
  if image.rows.size != image.trails.size or not image.is_in_step(tree) { return none }
  followers = try Followers.open(image.rows, image.groups(), forgotten)
  var slots = List<Trail?>(), named = Map<Spot, Size>(), waiting = Map<Spot, Size>()
  for slot, saved in take image.trails {
    invariant slots.size == slot and every held in slots { held is not none }

    if saved.is_named and named.put(saved.trail.spot, slot) is not none { return none }
    for wait in saved.trail.waits {
      if waiting.put(wait.spot, slot) is not none { return none }
    }

    slots.push(take saved.trail)
  }

  Trails { followers, slots, named, waiting, stays: take image.stays }
}

fn TrailsImage.groups(self) -> List<Group> {
  @trails.filter_map(saved => saved.trail.loan) + groups_of(@stays)
}

fn groups_of(all_stays: Map<Spot, List<Stay>>) -> List<Group> {
  var groups = List<Group>()
  for _, stays in all_stays { groups.append(stays.filter_map(stay => stay.group)) }

  groups
}

fn TrailsImage.is_in_step(self, tree: Tree) -> Bool {
  for slot, saved in @trails {
    // A trail is only kept for its followers, unless it has lent them all.
    if @rows[slot].is_empty() != (saved.trail.loan is not none) { return false }
    if not saved.trail.waits.all(wait => wait.is_in_step(tree)) { return false }
    if saved.is_named and not @may_be_named(saved.trail, tree) { return false }
  }

  @stays.all((spot, stays) => {
    tree.occupant(spot.place()) is not none
      and not stays.is_empty()
      and stays.all(stay => stay.home.has_root())
  })
}

fn Wait.is_in_step(self, tree: Tree) -> Bool {
  tree.occupant(@spot.place()) is none and @home?.has_root() != false
}

// A named trail has its file at its name, and waits only where that file's unsaved stays began, in
// their order. So a save finds its stay, and a move back isn't taken for the file's own save.
fn TrailsImage.may_be_named(self, trail: Trail, tree: Tree) -> Bool {
  // This is looked up once, since a forged trail can have both a long name and many waits.
  stays = @stays.get(trail.spot)
  tree.occupant(trail.place()) == trail.file
    and tree.kind(trail.file) == trail.kind
    and trail.loan is none
    and trail.waits.filter_map(wait => wait.stay).is_sorted()
    and trail.waits.all(wait => {
      wait.stay is some(at)
        and stays?.get(at) is some(stay)
        and stay.group is none
        and stay.home.includes(wait.spot.place())
    })
}
