import ./followers { group_at, height, token_count }
import ./tree { root }

// What the proofs leave out: that the trails keep in step with the tree, and hold nothing needless.
pub fn expect_in_step(trails: Trails, tree: Tree) {
  for spot, slot in trails.named {
    trail = trails.trail(slot)
    expect tree.occupant(spot.place()) == trail.file and tree.kind(trail.file) == trail.kind
  }

  for spot, _ in trails.waiting { expect tree.occupant(spot.place()) is none }
  for spot, stays in trails.stays {
    expect tree.occupant(spot.place()) is not none and not stays.is_empty()
  }

  for slot, held in trails.slots {
    expect trails.followers.uses(slot) == (held is some(trail) and trail.loan is none)
    trail = held else continue
    for wait in trail.waits { expect trails.waiting.get(wait.spot) == slot }

    // A trail with a loan is only kept for a save that may yet come. Otherwise a file that survives
    // is followed by one of its names, or its next save would be missed.
    if trail.loan is not none {
      expect trails.waiting.any((_, waiting) => waiting == slot)
    } else if tree.has(trail.file) {
      expect trails.named.get(trail.spot) == slot
    }
  }
}

// How many things the trails are holding on to.
pub fn footprint(trails: Trails) -> Int {
  indexed = trails.named.size + trails.waiting.size + trails.stays.size
  trails.slots.size - trails.free.size + indexed + token_count(trails.followers)
}

fn file(number: Int) -> FileId { FileId { record: u32(number), reuse: 0 } }

const part = Place { folder: root, name: "part" }
const draft = Place { folder: root, name: "draft" }

test "saving and bookmarking again and again needs no more memory" {
  var trails = Trails.new()
  tree = Tree.new(1)
  for version in 1..1000 {
    expect trails.follow(file(version), :file, part) == 0
    trails.renamed(
      tree,
      draft,
      Arrival { file: file(version + 1), kind: :file, place: part },
      :level,
    )
  }

  expect trails.slots.size == 1 and trails.named.size == 1
  expect token_count(trails.followers) == 1
  expect trails.get(0)?.file == file(1000) and trails.get(1) is none
}

test "joining many trails doesn't make a long chain" {
  var trails = Trails.new()
  tree = Tree.new(1)
  _ = trails.follow(file(1), :file, part)
  for version in 2..1000 {
    _ = trails.follow(file(version), :file, draft)
    trails.renamed(tree, draft, Arrival { file: file(version), kind: :file, place: part }, :level)
  }

  expect height(trails.followers) <= 30 and trails.slots.size == 2
}

fn at(place: Place, number: Int) -> Arrival { Arrival { file: file(number), kind: :file, place } }

test "a save by way of a backup leaves nothing behind once the backup is gone or back" {
  var trails = Trails.new()
  tree = Tree.new(1)
  _ = trails.follow(file(1), :file, part)
  ending = each("removed", "replaced", "undone", "exchanged")
  for version in 1..1000 {
    backup = Place { folder: root, name: if ending == "replaced" { "part~" } else { "{version}~" } }
    if ending == "exchanged" {
      trails.exchanged(tree, at(part, version + 1), at(backup, version))
    } else {
      trails.renamed(tree, part, at(backup, version), :more_signs)
      trails.created(at(part, version + 1))
    }

    match ending {
      "replaced" => {}
      "undone" => trails.renamed(tree, backup, at(part, version), :fewer_signs)
      else => trails.removed(backup, file(version), none)
    }
  }

  trails.removed(Place { folder: root, name: "part~" }, file(999), none)
  expect trails.stays.is_empty() and trails.waiting.is_empty() and trails.named.size == 1
  expect trails.slots.size <= 2 and token_count(trails.followers) == 1
}

// Trail 0 was set aside from /part, and waits there. Trail 1 has lost the name /draft, and has lent
// its follower to trail 2, at /link.
fn halfway() -> (Trails, Tree) {
  var trails = Trails.new(), tree = Tree.new(1)
  (backup, link) = (Place { folder: root, name: "part~" }, Place { folder: root, name: "link" })
  _ = trails.follow(tree.create_file(backup, [], 1), :file, part)
  trails.renamed(tree, part, at(backup, 1), :more_signs)
  _ = trails.follow(tree.create_file(link, [], 1), :file, draft)
  trails.removed(draft, file(2), link)
  (trails, tree)
}

test "opened trails can finish the saves that were halfway done" {
  (closed, tree) = halfway()
  var trails =
    try Trails.open(try bytes.try_decode<TrailsImage>(bytes.encode(closed.image())), tree)
  expect_in_step(trails, tree)
  expect footprint(trails) == footprint(closed)
  trails.created(at(part, 3))
  trails.renamed(tree, Place { folder: root, name: "x.tmp" }, at(draft, 4), :fewer_signs)
  expect trails.get(0)?.file == file(3) and trails.get(1)?.file == file(4)
}

// What's wrong with a forged image of `halfway`.
type Forgery =
  | trail_without_row
  | lender_with_follower
  | trail_without_followers_or_loan
  | named_trail_at_vacant_name
  | trail_of_wrong_file
  | trail_of_wrong_kind
  | wait_without_its_stay
  | two_waits_at_one_name
  | wait_at_taken_name
  | wait_at_scratch_name
  | wait_outside_home
  | two_trails_at_one_name
  | waiting_file_not_set_aside
  | empty_list_of_stays
  | stays_at_vacant_name
  | wait_for_saved_stay
  | forgotten_bracket
  | forgotten_number_in_use
  | skipped_number
  | two_rows_of_forgotten
  | loan_shared_with_stay

test "an image of trails that no volume could have is refused" {
  (trails, tree) = halfway()
  var image = trails.image()
  backup = image.trails[0].trail.spot
  match each(Forgery.all) {
    :trail_without_row => _ = image.rows.pop()
    :lender_with_follower => image.rows[1].push(2)
    :trail_without_followers_or_loan => image.trails[1].trail.loan = none
    :named_trail_at_vacant_name => image.trails[1].is_named = true
    :trail_of_wrong_file => image.trails[0].trail.file = file(2)
    :trail_of_wrong_kind => image.trails[0].trail.kind = :folder
    :wait_without_its_stay => image.trails[0].trail.waits[0].stay = each(none, Size.of(1))
    :two_waits_at_one_name => image.trails[0].trail.waits[0].spot.name = "draft"
    :wait_at_taken_name => image.trails[0].trail.waits[0].spot.name = "link"
    :wait_at_scratch_name => image.trails[0].trail.waits[0].spot.name = "other~"
    :wait_outside_home => image.trails[0].trail.waits[0].spot.folder = file(9)
    :two_trails_at_one_name => image.trails[2].trail = Trail {
      file: file(1),
      kind: :file,
      spot: backup,
    }
    :waiting_file_not_set_aside => image.stays.clear()
    :empty_list_of_stays => image.stays[image.trails[2].trail.spot] = []
    :stays_at_vacant_name => image.stays[spot_of(part)] = image.stays[backup]
    :wait_for_saved_stay => {
      image.rows[2].append([none, none])
      image.stays[backup][0].group = group_at(4, 5)
    }
    :forgotten_bracket => image.rows.push([none])
    :forgotten_number_in_use => image.rows.push([1])
    :skipped_number => image.rows.push([3])
    :two_rows_of_forgotten => image.rows.append([[2], [3]])
    :loan_shared_with_stay => image.stays[backup][0].group = image.trails[1].trail.loan
  }

  expect Trails.open(image, tree) is none
}

test "an image whose waits are out of order is refused" {
  var trails = Trails.new(), tree = Tree.new(1)
  (backup, hidden) = (Place { folder: root, name: "part~" }, Place { folder: root, name: ".part~" })
  _ = trails.follow(tree.create_file(hidden, [], 1), :file, part)
  trails.renamed(tree, part, at(backup, 1), :more_signs)
  trails.renamed(tree, backup, at(hidden, 1), :more_signs)
  var image = trails.image()
  expect Trails.open(image, tree) is not none
  image.trails[0].trail.waits.reverse()
  expect Trails.open(image, tree) is none
}

// Gives the first trail that's named and waits, and the first that isn't named, this many more
// waits. The named one's file gets as many more stays.
pub fn add_waits_and_stays(edit image: TrailsImage, count: Int) {
  for is_named in [true, false] {
    edit saved = image.trails.first_where(saved => {
      saved.is_named == is_named and not saved.trail.waits.is_empty()
    }) else panic("there's a trail of each sort")

    (spot, stay) = (saved.trail.waits[0].spot, saved.trail.waits[0].stay)
    home = Home.of(Tree.new(1), part)
    for number in 0..count {
      name = "{is_named} {number}"
      saved.trail.waits.push(Wait { spot: Spot { folder: spot.folder, name }, stay, home })
      if is_named { image.stays[saved.trail.spot].push(Stay { home }) }
    }
  }
}
