import random
import splitmix
import ./rows { steps_to_root }

// How many tokens are in use.
pub fn token_count(followers: Followers) -> Int { followers.tokens.size - followers.free.size }

// The most steps that it takes to find a number's trail.
pub fn height(followers: Followers) -> Int {
  followers.numbers.filter_map(token => steps_to_root(followers.rows, try token)).max() else 0
}

// `members` are the group's numbers, and `inner` has the ids of the groups inside it.
data PlainGroup { id: Int, group: Group, trail: Size, members: List<Size>, inner: List<Int> }

test "followers agree with a plain list of each number's trail" (seed: u64) {
  var followers = Followers.new(), rng = random.new(seed)
  var trails = List<Size?>(), groups = List<PlainGroup>(), guests = Set<Int>()
  is_reopened = each(false, true)
  for id in 0..200 {
    if is_reopened and id % 7 == 0 {
      (rows, positions) = followers.image([0, 1, 2, 3])
      for edit plain in groups { plain.group = positions.of(plain.group) }
      followers = try Followers.open(rows, groups.map(plain => plain.group), followers.forgotten())
      expect followers.free.is_empty()
    }

    (trail, other) = (Size(rng.below(4)), Size(rng.below(4)))
    match rng.below(11) {
      0 | 1 => {
        number = followers.enroll(trail)
        if number == trails.size { trails.push(trail) }
        expect trails[number] == trail and not groups.any(plain => plain.members.has(number))
      }
      2 | 9 if trail != other => {
        guests.retain(number => trails[number] != trail)
        makes_guests = rng.chance(0.5)
        followers.merge(trail, other, makes_guests)
        if makes_guests {
          for number, at in trails {
            if at == other { guests.add(number) }
          }
        }

        for edit at in trails {
          if at == trail { at = other }
        }

        for edit plain in groups {
          if plain.trail == trail { plain.trail = other }
        }
      }
      3 | 4 | 5 => {
        var members = List<Size>()
        for number, at in trails {
          if at == trail { members.push(number) }
        }

        guests.retain(number => trails[number] != trail)
        inner = groups.filter(plain => plain.trail == trail).map(plain => plain.id)
        groups.push(PlainGroup { id, group: followers.enclose(trail), trail, members, inner })
      }
      6 if not groups.is_empty() => {
        ended = groups.remove(rng.below(groups.size))
        expect followers.dissolve(ended.group) == ended.trail
      }
      7 if not groups.is_empty() => {
        ended = groups.remove(rng.below(groups.size))
        expect followers.withdraw(ended.group, other) == ended.trail
        for number in ended.members { trails[number] = other }
        guests.retain(number => not ended.members.has(Size(number)))
        for edit plain in groups {
          if ended.inner.has(plain.id) {
            plain.trail = other
          } else {
            plain.members.retain(number => not ended.members.has(number))
            plain.inner.retain(inner => not ended.inner.has(inner))
          }
        }
      }
      8 if not trails.is_empty() => {
        number = rng.below(trails.size)
        if trails[number].take() is not none { followers.forget(number) }
        for edit plain in groups { plain.members.retain(member => member != number) }
        guests.swap_remove(number)
      }
      10 => {
        followers.end_guests(trail)
        guests.retain(number => trails[number] != trail)
      }
      else => {}
    }

    for number, at in trails {
      expect followers.trail_of(number) == at and followers.is_guest(number) == guests.has(number)
    }

    expect followers.trail_of(trails.size) is none
    expect followers.uses(trail) == (trails.has(trail) or groups.any(plain => plain.trail == trail))
    expect followers.is_followed(trail) == trails.has(trail)
    for plain in groups {
      expect followers.has_members(plain.group) == not plain.members.is_empty()
      expect followers.has_all(plain.group, trail)
        == (plain.trail == trail and plain.members.size == trails.count(at => at == trail))
    }

    pairs = groups.size + Set.of(guests.filter_map(number => trails[number])).size
    expect token_count(followers) == trails.count(at => at is not none) + 2 * pairs
  }
}

test "deeply nested groups don't make a long chain" {
  var followers = Followers.new()
  for _ in 0..10_000 {
    _ = followers.enroll(0)
    _ = followers.enclose(0)
  }

  expect height(followers) <= 45
}

pub fn group_at(opening: Size, closing: Size) -> Group { Group { opening, closing } }

fn opens(rows: List<RowImage>, pairs: [(Size, Size)]) -> Bool {
  Followers.open(rows, pairs.map(pair => group_at(pair.0, pair.1))) is not none
}

test "an image has to have each number once" {
  expect opens([[2, 0], [], [1]], [])
  expect not opens([[0], [0]], []) and not opens([[0, 2]], []) and not opens([[1 << 50]], [])
}

test "an image has to list just the numbers that its rows lack as forgotten" {
  rows: List<RowImage> = [[2, 0]]
  expect Followers.open(rows, [], [1, 3]) is not none
  wrong: List<RowImage> = [[], [0], [3], [1, 1], [1, 2], [1, none], [1, 1 << 50]]
  for forgotten in wrong { expect Followers.open(rows, [], forgotten) is none }
}

test "a forgotten number's token is used again, but the number isn't" {
  var followers = Followers.new()
  for number in 0..100 {
    expect followers.enroll(0) == number
    followers.forget(number)
  }

  expect followers.tokens.size == 1
}

test "an image's groups have to pair up its brackets, and nest within one row" {
  row: RowImage = [none, none, 0, none, none]
  expect opens([row], [(0, 4), (1, 3)]) and opens([row], [(3, 4), (0, 1)])
  expect not opens([row], [(0, 3), (1, 4)]) and not opens([row], [(4, 0), (1, 3)])
  expect not opens([row], [(0, 4)]) and not opens([row], [(0, 2), (1, 3)])
  expect not opens([row], [(0, 4), (1, 3), (Size(each(0..6)), Size(each(0..6)))])
  expect not opens([[none], [none]], [(0, 1)])
}

test "a row can have one pair of brackets for guests, if it has some and is in no group" {
  expect opens([[none, 0, none, 1], [none, none, 2, none, none]], [(5, 7)])
  expect not opens([[none, none, 0]], []) and not opens([[none, 0], [1, none]], [])
  expect not opens([[none, 0, none, none, 1, none]], [])
  expect not opens([[none, none, 0, none, none]], [each((0, 4), (0, 3), (1, 4))])
}

test "no order of an image's numbers makes a long chain" {
  numbers = List.filled_by(10_000, number => number).sorted_by(number => splitmix.mix(u64(number)))
  expect height(try Followers.open([numbers.map(number => Size.of(number))], [])) <= 45
}
