// Rows of tokens that can be joined and split in logarithmic time. A row is stored as a treap, and
// is known by its root. A token that's in no row with others is a row by itself.
part rows_rules

import splitmix

// `count` is how many tokens are counted, of this one and all that are under it.
type Node {
  is_counted: Bool,
  count: Int,
  parent: Size? = none,
  left: Size? = none,
  right: Size? = none,
}

type Side = left | right

pub type Rows { nodes: List<Node> = [] }
  // Parents and children agree, and a parent has the higher priority, so there's no cycle.
  claim every token, node in @nodes {
    if node.parent is some(parent) {
      parent < @nodes.size
        and (@nodes[parent].left == token) != (@nodes[parent].right == token)
        and level(parent) < level(token)
    }
  }
  claim every token, node in @nodes {
    (if node.left is some(child) { child < @nodes.size and @nodes[child].parent == token })
      and (if node.right is some(child) { child < @nodes.size and @nodes[child].parent == token })
  }

pub fn Rows.new() -> Rows { Rows {} }

pub fn Rows.size(self) -> Size { @nodes.size }

// Returns a new token, which `count` and `count_before` leave out unless it's counted.
pub fn Rows.add(edit self, is_counted: Bool) -> Size {
  claim result == (old self).size() and @size() == result + 1 and @is_alone(result)
  claim every token in 0..@size() { @root_of(token) == (old self).root_of(token) }

  @nodes.push(Node { is_counted, count: Int(is_counted) })
  prove every token in 0..@size() { @root_of(token) == (old self).root_of(token) }

  @nodes.size - 1
}

// Readies a token that's in no row with others to be used again.
pub fn Rows.reuse(edit self, token: Size, is_counted: Bool) {
  proved require @is_alone(token)
  claim @size() == (old self).size()
  claim every other in 0..@size() { @root_of(other) == (old self).root_of(other) }

  @nodes[token].is_counted = is_counted
  @nodes[token].count = Int(is_counted)
}

pub fn Rows.root(self, token: Size) -> Size {
  claim result == @root_of(token) and token < @size()

  var root = token
  while @nodes[root].parent is some(parent) {
    decreases level(root)

    root = parent
  }

  root
}

// Returns the last token of the row that has this root.
pub fn Rows.last(self, root: Size) -> Size {
  claim @root_of(result) == @root_of(root)

  var last = root
  while @nodes[last].right is some(next) { last = next }

  last
}

// Returns a row's tokens, in order.
pub fn Rows.tokens(self, row: Size?) -> List<Size> {
  claim every token in result { row is some(top) and @root_of(token) == @root_of(top) }

  var tokens = List<Size>(), above = List<Size>(), next = row
  loop {
    while next is some(token) {
      above.push(token)
      next = @nodes[token].left
    }

    token = above.pop() else return tokens
    tokens.push(token)
    next = @nodes[token].right
  }
}

// How many counted tokens a row has.
pub fn Rows.count(self, row: Size?) -> Int { @nodes[row else return 0].count }

// How many counted tokens come before this one in its row.
pub fn Rows.count_before(self, token: Size) -> Int {
  var count = @count(@nodes[token].left), child = token
  while @nodes[child].parent is some(parent) {
    decreases level(child)

    if @nodes[parent].right == child { count += @count(parent) - @count(child) }
    child = parent
  }

  count
}

// Joins two rows, and returns the root.
// allow(may-not-terminate): each call goes one level down a treap.
pub fn Rows.concat(edit self, before: Size?, after: Size?) -> Size? {
  proved require @is_row(before), @is_row(after), before is none or before != after
  decreases levels_below(before) + levels_below(after)
  claim @size() == (old self).size() and (result == before or result == after)
  claim (result is none) == (before is none and after is none)
  claim every token in 0..@size() {
    was = (old self).root_of(token)
    if before == was or after == was { result == @root_of(token) } else { @root_of(token) == was }
  }

  first = before else return after
  second = after else return first
  if outranks(first, second) {
    inner = @cut_off(first, :right)
    @hang(first, :right, @concat(inner, second))
    first
  } else {
    inner = @cut_off(second, :left)
    @hang(second, :left, @concat(first, inner))
    second
  }
}

// Takes a token out of its row, and returns the rows that were before and after it.
pub fn Rows.split_at(edit self, token: Size) -> (Size?, Size?) {
  claim @size() == (old self).size() and token < @size()
  claim @is_split(old self, token, result.0, result.1, none) and @is_alone(token)

  var before = @cut_off(token, :left), after = @cut_off(token, :right), child = token
  while @nodes[child].parent is some(parent) {
    invariant child == token or before == child or after == child
    invariant level(child) <= level(token) and @is_leaf(token)
    invariant if before is some(top) { level(child) <= level(top) }
    invariant if after is some(top) { level(child) <= level(top) }
    invariant @is_split(old self, token, before, after, child)

    if @nodes[parent].right == child {
      _ = @cut_off(parent, :right)
      @hang(parent, :right, before)
      before = parent
    } else {
      _ = @cut_off(parent, :left)
      @hang(parent, :left, after)
      after = parent
    }

    child = parent
  }

  prove every other in 0..@size() {
    if @root_of(other) == token { other == token }
  } by {
    leaves_are_alone(self, token, other)
  }

  (before, after)
}

// Makes a row of a token's child and all that's under it, and returns that child.
fn Rows.cut_off(edit self, parent: Size, side: Side) -> Size? {
  claim parent < @size() and @size() == (old self).size()
  claim result == (old @nodes)[parent].child(side)
  claim @root_of(parent) == (old self).root_of(parent)
  claim @is_row(result) and if result is some(child) { level(parent) < level(child) }
  claim (old self).is_joined(self, result, parent) and @has_new_child(old self, parent, side, none)

  child = try @nodes[parent].child(side)
  @nodes[parent].set_child(side, none)
  @nodes[child].parent = none
  @nodes[parent].count = @recount(parent)
  prove every token in 0..@size() {
    (old self).root_of(token)
      == if @root_of(token) == child { @root_of(parent) } else { @root_of(token) }
  } by {
    hung_roots(self, old self, child, parent, token)
  }

  child
}

// Makes a row's root the child of a token, on a side where it has none.
fn Rows.hang(edit self, parent: Size, side: Side, row: Size?) {
  require parent < @nodes.size and @nodes[parent].child(side) is none
  proved require @is_row(row) and if row is some(child) { level(parent) < level(child) }
  claim @size() == (old self).size() and @is_joined(old self, row, parent)
  claim @has_new_child(old self, parent, side, row)

  child = row else return
  @nodes[parent].set_child(side, child)
  @nodes[child].parent = parent
  @nodes[parent].count += @count(child)
  prove every token in 0..@size() {
    @root_of(token)
      == if (old self).root_of(token) == child {
        (old self).root_of(parent)
      } else {
        (old self).root_of(token)
      }
  } by {
    hung_roots(old self, self, child, parent, token)
  }
}

// A split changes a child's count before cutting it off, so that count can't just be subtracted.
fn Rows.recount(self, token: Size) -> Int {
  node = @nodes[token]
  @count(node.left) + Int(node.is_counted) + @count(node.right)
}

fn Node.child(self, side: Side) -> Size? {
  if side == :left { @left } else { @right }
}

fn Node.set_child(edit self, side: Side, child: Size?) {
  if side == :left { @left = child } else { @right = child }
}

// A token's priority is the hash of its index. The indexes would break a tie, which spares a proof
// that there's never one.
fn outranks(one: Size, other: Size) -> Bool {
  claim if result { level(one) < level(other) } else { one == other or level(other) < level(one) }

  (priority(one), one) > (priority(other), other)
}

fn priority(token: Size) -> u64 { splitmix.mix(u64(token)) }
