// Records which trail each bookmark's number follows. Numbers move between trails in bulk: all of
// one trail's can join another's, and a group of them can later be taken out again.
//
// Each trail has a row of tokens. A token is a number, or one of the two brackets around a group.
// A group starts as a whole row, so groups nest and never overlap. A row is stored as a treap, so
// each call takes logarithmic time, however many numbers move and however deeply groups are nested.
import splitmix

// A bracket has no `number`. `trail` is only kept up to date in a row's root.
type Token {
  number: Size?,
  trail: Size = 0,
  parent: Size? = none,
  left: Size? = none,
  right: Size? = none,
}

// `numbers` has each number's token, and `roots` has the root of each trail's row.
pub type Followers {
  tokens: List<Token> = [],
  free: List<Size> = [],
  numbers: List<Size> = [],
  roots: List<Size?> = [],
}

// The numbers that followed one trail at one time. It lasts until it's dissolved or withdrawn.
pub type Group { opening: Size, closing: Size }

pub fn Followers.new() -> Followers { Followers {} }

// Returns none if the number was never issued.
pub fn Followers.trail_of(self, number: Size) -> Size? { @trail_at(try @numbers.get(number)) }

// Whether any number follows the trail, or any group is on it.
pub fn Followers.uses(self, trail: Size) -> Bool { @row(trail) is not none }

// Returns a number that follows the trail and is in no group. It's only new if the row doesn't end
// with one.
pub fn Followers.enroll(edit self, trail: Size) -> Size {
  if @row(trail) is some(root) {
    var last = root
    while @tokens[last].right is some(next) { last = next }
    if @tokens[last].number is some(number) { return number }
  }

  number = @numbers.size
  token = @add_token(number)
  @numbers.push(token)
  @set_row(trail, @concat(@row(trail), token))
  number
}

// Moves all of one trail's followers to another.
pub fn Followers.merge(edit self, source: Size, target: Size) {
  require source != target

  @set_row(target, @concat(@row(source), @row(target)))
  @set_row(source, none)
}

// Makes a group of the trail's present followers, who go on following it.
pub fn Followers.enclose(edit self, trail: Size) -> Group {
  (opening, closing) = (@add_token(none), @add_token(none))
  @set_row(trail, @concat(@concat(opening, @row(trail)), closing))
  Group { opening, closing }
}

// Ends a group, and leaves its members where they are. Returns the trail that they're on.
pub fn Followers.dissolve(edit self, group: Group) -> Size {
  trail = @trail_at(group.opening)
  (before, members, after) = @cut(group)
  @set_row(trail, @concat(@concat(before, members), after))
  trail
}

// Ends a group, and moves its members to the target. Returns the trail that they were on.
pub fn Followers.withdraw(edit self, group: Group, target: Size) -> Size {
  trail = @trail_at(group.opening)
  (before, members, after) = @cut(group)
  @set_row(trail, @concat(before, after))
  @set_row(target, @concat(members, @row(target)))
  trail
}

fn Followers.trail_at(self, token: Size) -> Size {
  var root = token
  while @tokens[root].parent is some(parent) { root = parent }
  @tokens[root].trail
}

fn Followers.row(self, trail: Size) -> Size? {
  if trail < @roots.size { @roots[trail] } else { none }
}

fn Followers.set_row(edit self, trail: Size, row: Size?) {
  @roots.grow_to(trail + 1, none)
  @roots[trail] = row
  if row is some(root) { @tokens[root].trail = trail }
}

fn Followers.add_token(edit self, number: Size?) -> Size {
  if @free.pop() is some(token) {
    @tokens[token] = Token { number }
    return token
  }

  @tokens.push(Token { number })
  @tokens.size - 1
}

// Frees a group's brackets, and returns the rows before, between and after them.
fn Followers.cut(edit self, group: Group) -> (Size?, Size?, Size?) {
  (before, _) = @split_at(group.opening)
  (members, after) = @split_at(group.closing)
  (before, members, after)
}

// Frees a token, and returns the rows before and after it.
fn Followers.split_at(edit self, token: Size) -> (Size?, Size?) {
  var before = @tokens[token].left, after = @tokens[token].right
  var child = token, above = @tokens[token].parent
  while above is some(parent) {
    above = @tokens[parent].parent
    if @tokens[parent].right == child {
      @set_right(parent, before)
      before = parent
    } else {
      @set_left(parent, after)
      after = parent
    }

    child = parent
  }

  if before is some(root) { @tokens[root].parent = none }
  if after is some(root) { @tokens[root].parent = none }
  @free.push(token)
  (before, after)
}

// Joins two rows, and returns the root. A token's priority is the hash of its index.
// allow(may-not-terminate): each call goes one level down a treap.
fn Followers.concat(edit self, before: Size?, after: Size?) -> Size? {
  first = before else return after
  second = after else return first
  if splitmix.mix(u64(first)) > splitmix.mix(u64(second)) {
    @set_right(first, @concat(@tokens[first].right, second))
    first
  } else {
    @set_left(second, @concat(first, @tokens[second].left))
    second
  }
}

fn Followers.set_left(edit self, parent: Size, child: Size?) {
  @tokens[parent].left = child
  if child is some(token) { @tokens[token].parent = parent }
}

fn Followers.set_right(edit self, parent: Size, child: Size?) {
  @tokens[parent].right = child
  if child is some(token) { @tokens[token].parent = parent }
}
