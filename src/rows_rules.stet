// The terms in which the rows' claims are stated, and their lemmas. None of this runs.
part of rows

// This is lower for a higher priority.
spec fn level(token: Int) -> Int {
  opaque

  claim 0 <= result <= 1 << 121

  if not 0 <= token <= 1 << 56 { return 0 }
  ((1 << 64) - Int(priority(token))) * (1 << 57) - token
}

// This falls with each step down a treap.
spec fn levels_below(row: Size?) -> Int {
  if row is some(root) { (1 << 121) + 1 - level(root) } else { 0 }
}

spec fn Rows.parent(self, token: Int) -> Size? { @nodes.get(token)?.parent }

pub spec fn Rows.root_of(self, token: Size) -> Size {
  decreases level(token)
  claim @parent(result) is none and level(result) <= level(token)
  claim if token < @size() { result < @size() }

  parent = @parent(token) else return token
  @root_of(parent)
}

// Whether this is a root, or none for an empty row.
pub spec fn Rows.is_row(self, row: Size?) -> Bool {
  if row is some(root) { root < @size() and @root_of(root) == root }
}

spec fn Rows.is_leaf(self, token: Size) -> Bool {
  @nodes.get(token) is some(node) and node.left is none and node.right is none
}

pub spec fn Rows.is_alone(self, token: Size) -> Bool {
  token < @size() and every other in 0..@size() { (@root_of(other) == token) == (other == token) }
}

// Whether this is the only child that has changed.
spec fn Rows.has_new_child(self, before: Rows, parent: Size, side: Side, child: Size?) -> Bool {
  @size() == before.size() and every token, node in @nodes {
    node.left == (if token == parent and side == :left { child } else { before.nodes[token].left })
      and node.right
        == (if token == parent and side == :right { child } else { before.nodes[token].right })
  }
}

// Whether one row has become part of a token's, and all the others are as they were.
spec fn Rows.is_joined(self, apart: Rows, row: Size?, parent: Size) -> Bool {
  every token in 0..@size() {
    @root_of(token)
      == if row == apart.root_of(token) { apart.root_of(parent) } else { apart.root_of(token) }
  }
}

// Whether a token's row has come apart into it and two rows, and all the others are as they were.
// Partway through a split, one of the three is `held` by what's left of the row.
pub spec fn Rows.is_split(
  self,
  whole: Rows,
  token: Size,
  before: Size?,
  after: Size?,
  held: Size?,
) -> Bool {
  root = whole.root_of(token)
  before != token
    and after != token
    and (before is none or before != after)
    and (held == token or @is_row(token))
    and (if before is some(top) {
      top < @size() and whole.root_of(top) == root and (held == top or @is_row(top))
    })
    and (if after is some(top) {
      top < @size() and whole.root_of(top) == root and (held == top or @is_row(top))
    })
    and (if held is some(top) { whole.root_of(@root_of(top)) == root })
    and every other in 0..@size() {
      now = @root_of(other)
      if whole.root_of(other) != root {
        now == whole.root_of(other)
      } else {
        now == token
          or before == now
          or after == now
          or (held is some(top) and now == @root_of(top))
      }
    }
}

proof fn hung_roots(apart: Rows, joined: Rows, child: Size, parent: Size, token: Size) {
  require apart.parent(child) is none, joined.parent(child) == parent
  require every each: Size { each == child or apart.parent(each) == joined.parent(each) }
  decreases level(token)
  claim joined.root_of(token)
    == if apart.root_of(token) == child { apart.root_of(parent) } else { apart.root_of(token) }

  if joined.parent(token) is some(above) { hung_roots(apart, joined, child, parent, above) }
}

proof fn leaves_are_alone(rows: Rows, leaf: Size, token: Size) {
  require rows.is_leaf(leaf)
  decreases level(token)
  claim if rows.root_of(token) == leaf { token == leaf }

  if rows.parent(token) is some(above) { leaves_are_alone(rows, leaf, above) }
}
