import random
import ./rows { steps_to_root }

// How many tokens are in use.
pub fn token_count(followers: Followers) -> Int { followers.tokens.size - followers.free.size }

// The most steps that it takes to find a number's trail.
pub fn height(followers: Followers) -> Int {
  followers.numbers.map(token => steps_to_root(followers.rows, token)).max() else 0
}

// `members` are the group's numbers, and `inner` has the ids of the groups inside it.
data PlainGroup { id: Int, group: Group, trail: Size, members: List<Size>, inner: List<Int> }

test "followers agree with a plain list of each number's trail" (seed: u64) {
  var followers = Followers.new(), rng = random.new(seed)
  var trails = List<Size>(), groups = List<PlainGroup>()
  for id in 0..200 {
    (trail, other) = (Size(rng.below(4)), Size(rng.below(4)))
    match rng.below(8) {
      0 | 1 => {
        number = followers.enroll(trail)
        if number == trails.size { trails.push(trail) }
        expect trails[number] == trail and not groups.any(plain => plain.members.has(number))
      }
      2 if trail != other => {
        followers.merge(trail, other)
        for edit at in trails {
          if at == trail { at = other }
        }

        for edit plain in groups {
          if plain.trail == trail { plain.trail = other }
        }
      }
      3 | 4 | 5 => {
        var members = List<Size>()
        for number, at in trails {
          if at == trail { members.push(number) }
        }

        inner = groups.filter(plain => plain.trail == trail).map(plain => plain.id)
        groups.push(PlainGroup { id, group: followers.enclose(trail), trail, members, inner })
      }
      6 if not groups.is_empty() => {
        ended = groups.remove(rng.below(groups.size))
        expect followers.dissolve(ended.group) == ended.trail
      }
      7 if not groups.is_empty() => {
        ended = groups.remove(rng.below(groups.size))
        expect followers.withdraw(ended.group, other) == ended.trail
        for number in ended.members { trails[number] = other }
        for edit plain in groups {
          if ended.inner.has(plain.id) {
            plain.trail = other
          } else {
            plain.members.retain(number => not ended.members.has(number))
            plain.inner.retain(inner => not ended.inner.has(inner))
          }
        }
      }
      else => {}
    }

    for number, at in trails { expect followers.trail_of(number) == at }
    expect followers.trail_of(trails.size) is none
    expect followers.uses(trail) == (trails.has(trail) or groups.any(plain => plain.trail == trail))
    expect followers.is_followed(trail) == trails.has(trail)
    for plain in groups {
      expect followers.has_members(plain.group) == not plain.members.is_empty()
    }

    expect token_count(followers) == trails.size + 2 * groups.size
  }
}

test "deeply nested groups don't make a long chain" {
  var followers = Followers.new()
  for _ in 0..10_000 {
    _ = followers.enroll(0)
    _ = followers.enclose(0)
  }

  expect height(followers) <= 45
}
