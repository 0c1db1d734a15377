// Records which trail each bookmark's number follows. Numbers move between trails in bulk: all of
// one trail's can join another's, and a group of them can later be taken out again.
//
// Each trail has a row of tokens. A token is a number, or one of the two brackets around a group.
// A group starts as a whole row, so groups nest and never overlap. A row is stored as a treap, so
// each call takes logarithmic time, however many numbers move and however deeply groups are nested.
//
// When two trails merge, the followers of one can stay apart as guests. That's a group too, but
// it's kept here. It's never empty or inside another, so it stays on its trail and never keeps it
// in use. For that, guests end when their row is enclosed or merged away, or the last one leaves.
part followers_image

import bytes { Bytes }
import ./rows { Rows }

// A bracket has no `number`. `trail` is only kept up to date in a row's root.
type Token { number: Size?, trail: Size = 0 }

// `numbers` has each number's token, and `roots` has the root of each trail's row. The rows count
// only numbers. A forgotten number has no token, but keeps its place so that it's not issued again.
// `guests` has the group of each trail that has any.
pub type Followers {
  rows: Rows = Rows.new(),
  tokens: List<Token> = [],
  free: List<Size> = [],
  numbers: List<Size?> = [],
  roots: List<Size?> = [],
  guests: Map<Size, Group> = Map(),
}
  claim every pub method { @is_sound() }
  // A forgotten bookmark never comes to follow some other part.
  claim every pub method {
    every number, token in old @numbers {
      number < @numbers.size and if token is none { @numbers[number] is none }
    }
  }

// The numbers that followed one trail at one time. It lasts until it's dissolved or withdrawn.
pub type Group { opening: Size, closing: Size }

pub fn Followers.new() -> Followers {
  claim result.is_sound()

  Followers {}
}

// Returns none if the number was never issued, or is forgotten.
pub fn Followers.trail_of(self, number: Size) -> Size? {
  claim result == @followed(number)

  @trail_at(try @token_of(number))
}

// Whether any number follows the trail, or any group is on it.
pub fn Followers.uses(self, trail: Size) -> Bool {
  proved require @is_sound()
  claim every number: Size {
    if @followed(number) == trail { result }
  }

  @row(trail) is not none
}

// Whether any number follows the trail. One that's in use may have only empty groups.
pub fn Followers.is_followed(self, trail: Size) -> Bool { @rows.count(@row(trail)) > 0 }

// A group is empty if all of its members have been withdrawn with groups that were inside it.
pub fn Followers.has_members(self, group: Group) -> Bool {
  @rows.count_before(group.opening) < @rows.count_before(group.closing)
}

// Whether a group is on this trail, and has all of its followers.
pub fn Followers.has_all(self, group: Group, trail: Size) -> Bool {
  @trail_at(group.opening) == trail
    and @rows.count_before(group.opening) == 0
    and @rows.count_before(group.closing) == @rows.count(@row(trail))
}

pub fn Followers.is_guest(self, number: Size) -> Bool {
  if @guests.is_empty() { return false }
  token = @token_of(number) else return false
  Group { opening, closing } = @guests.get(@trail_at(token)) else return false
  @rows.count_before(opening) <= @rows.count_before(token) < @rows.count_before(closing)
}

// Returns the numbers that follow these trails, and are in none of these groups.
pub fn Followers.numbers_outside(self, trails: [Size], groups: [Group]) -> List<Size> {
  proved require @is_sound()
  claim every number in result { @followed(number) is some(trail) and trails.has(trail) }

  closings = Map.of(groups, group => (group.opening, group.closing))
  var numbers = List<Size>()
  for trail in trails {
    var awaited: Size? = none  // This closes the outermost of the groups that the walk is in.
    for token in @rows.tokens(@row(trail)) {
      if awaited is some(closing) {
        if token == closing { awaited = none }
      } else if @tokens[token].number is some(number) {
        numbers.push(number)
      } else {
        awaited = closings.get(token)
      }
    }
  }

  numbers
}

// Returns a number that follows the trail and is in no group. It's only new if the row doesn't end
// with one.
pub fn Followers.enroll(edit self, trail: Size) -> Size {
  proved require @is_sound()
  claim @followed(result) == trail
  claim every number: Size {
    was = (old self).followed(number)
    @followed(number) == was or (was is none and number == result)
  }

  if @row(trail) is some(root) and @tokens[@rows.last(root)].number is some(number) {
    return number
  }

  number = @numbers.size
  token = @add_token(number)
  @numbers.push(token)
  @set_row(trail, @rows.concat(@row(trail), token))
  number
}

// Takes a number off its trail, and out of any groups, for good.
pub fn Followers.forget(edit self, forgotten: Size) {
  proved require @is_sound()
  claim every number: Size {
    @followed(number) == if number == forgotten { none } else { (old self).followed(number) }
  }

  token = @numbers[forgotten].take() else panic("a number is only forgotten once")
  trail = @trail_at(token)
  (before, after) = @rows.split_at(token)
  @set_row(trail, @rows.concat(before, after))
  @tokens[token].number = none
  @free.push(token)
  @end_empty_guests(trail)
}

// Moves all of one trail's followers to another, where none of them is a guest. With
// `makes_guests`, those who already followed the target become its guests.
pub fn Followers.merge(edit self, source: Size, target: Size, makes_guests: Bool) {
  require source != target
  proved require @is_sound()
  claim every number: Size {
    was = (old self).followed(number)
    @followed(number) == if was == source { target } else { was }
  }

  if makes_guests and @is_followed(target) {
    group = @enclose(target)
    @guests[target] = group
  }

  @end_guests(source)

  // New guests go first, so that `enroll` can still find a number at the end.
  (first, second) = if makes_guests { (target, source) } else { (source, target) }
  @set_row(target, @rows.concat(@row(first), @row(second)))
  @set_row(source, none)
}

// A trail's guests, if it has any, become followers like the rest.
pub fn Followers.end_guests(edit self, trail: Size) {
  proved require @is_sound()
  claim every number: Size { @followed(number) == (old self).followed(number) }

  if @guests.is_empty() { return }
  _ = @dissolve(@guests.swap_remove(trail) else return)
}

fn Followers.end_empty_guests(edit self, trail: Size) {
  proved require @is_sound()
  claim @is_sound() and @numbers == old @numbers
  claim every number: Size { @followed(number) == (old self).followed(number) }

  if @guests.get(trail) is some(group) and not @has_members(group) { @end_guests(trail) }
}

// Makes a group of the trail's present followers, who go on following it, but not as guests.
pub fn Followers.enclose(edit self, trail: Size) -> Group {
  proved require @is_sound()
  claim every number: Size { @followed(number) == (old self).followed(number) }

  @end_guests(trail)
  (opening, closing) = (@add_token(none), @add_token(none))
  @set_row(trail, @rows.concat(@rows.concat(opening, @row(trail)), closing))
  Group { opening, closing }
}

// Ends a group, and leaves its members where they are. Returns the trail that they're on.
pub fn Followers.dissolve(edit self, group: Group) -> Size {
  proved require @is_sound()
  claim every number: Size { @followed(number) == (old self).followed(number) }

  trail = @trail_at(group.opening)
  (before, members, after) = @cut(group)
  @set_row(trail, @rows.concat(@rows.concat(before, members), after))
  trail
}

// Ends a group, and moves its members to the target. Returns the trail that they were on.
pub fn Followers.withdraw(edit self, group: Group, target: Size) -> Size {
  proved require @is_sound()
  claim every number: Size {
    was = (old self).followed(number)
    @followed(number) == was or (was == result and @followed(number) == target)
  }

  trail = @trail_at(group.opening)
  (before, members, after) = @cut(group)
  @set_row(trail, @rows.concat(before, after))
  @set_row(target, @rows.concat(members, @row(target)))
  @end_empty_guests(trail)
  trail
}

fn Followers.token_of(self, number: Size) -> Size? {
  if number < @numbers.size { @numbers[number] } else { none }
}

fn Followers.trail_at(self, token: Size) -> Size { @tokens[@rows.root(token)].trail }

fn Followers.row(self, trail: Size) -> Size? {
  if trail < @roots.size { @roots[trail] } else { none }
}

fn Followers.set_row(edit self, trail: Size, row: Size?) {
  @roots.grow_to(trail + 1, none)
  @roots[trail] = row
  if row is some(root) { @tokens[root].trail = trail }
}

fn Followers.add_token(edit self, number: Size?) -> Size {
  proved require every token in @free { @rows.is_alone(token) }

  if @free.pop() is some(token) {
    @tokens[token] = Token { number }
    @rows.reuse(token, is_counted: number is not none)
    return token
  }

  @tokens.push(Token { number })
  @rows.add(is_counted: number is not none)
}

// Frees a group's brackets, and returns the rows before, between and after them. A group that had
// already ended would scatter other numbers, so this checks that its brackets are still a pair.
fn Followers.cut(edit self, group: Group) -> (Size?, Size?, Size?) {
  Group { opening, closing } = group
  is_open = @tokens[opening].number is none
    and @tokens[closing].number is none
    and @row(@trail_at(opening)) == @rows.root(opening)
  (before, rest) = @rows.split_at(opening)
  if not is_open or rest != @rows.root(closing) {
    panic("a group's brackets are in one row, in order")
  }

  (members, after) = @rows.split_at(closing)
  @free.push(opening)
  @free.push(closing)
  (before, members, after)
}

// The trail that a number follows.
pub spec fn Followers.followed(self, number: Size) -> Size? {
  token = @token_of(number) else return none
  @tokens.get(@rows.root_of(token))?.trail
}

// Each trail's root is marked with that trail, and each number's token is in a trail's row.
pub spec fn Followers.is_sound(self) -> Bool {
  @tokens.size == @rows.size()
    and (every trail, row in @roots {
      if row is some(root) { @rows.is_row(root) and @tokens[root].trail == trail }
    })
    and (every number, held in @numbers {
      if held is some(token) {
        token < @tokens.size and @tokens[token].number == number and @is_placed(token)
      }
    })
    and (every token in 0..@tokens.size {
      if @tokens[token].number is some(number) { @token_of(number) == token }
    })
    and (every token in @free { @rows.is_alone(token) and not @is_placed(token) })
    and every later in 0..@free.size {
      every earlier in 0..later { @free[earlier] != @free[later] }
    }
}

spec fn Followers.is_placed(self, token: Size) -> Bool {
  root = @rows.root_of(token)
  root < @tokens.size and @row(@tokens[root].trail) == root
}
