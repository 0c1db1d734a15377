import random

pub fn steps_to_root(rows: Rows, token: Size) -> Int {
  var steps = 0, at = token
  while rows.nodes[at].parent is some(parent) {
    steps += 1
    at = parent
  }

  steps
}

fn in_order(rows: Rows, row: Size?) -> List<Size> {
  root = row else return []
  in_order(rows, rows.nodes[root].left) + [root] + in_order(rows, rows.nodes[root].right)
}

fn is_counted(token: Int) -> Bool { token % 3 == 0 }

test "joins and splits keep tokens in the order that plain lists do" (seed: u64) {
  var rows = Rows.new(), rng = random.new(seed)
  var lists = List<List<Size>>.filled_by(30, token => [rows.add(is_counted(token))])
  for _ in 0..100 {
    one = lists.swap_remove(rng.below(lists.size))
    expect rows.tokens(rows.root(one[0])) == one
    expect rows.count(rows.root(one[0])) == one.count(token => is_counted(token))
    for at, token in one {
      expect rows.count_before(token) == one[..at].count(earlier => is_counted(earlier))
    }

    if lists.is_empty() or rng.chance(0.25) {
      at = rng.below(one.size)
      (before, after) = rows.split_at(one[at])
      expect in_order(rows, before) == one[..at] and in_order(rows, after) == one[at + 1..]
      for piece in [one[..at], one[at..=at], one[at + 1..]] {
        if not piece.is_empty() { lists.push(piece) }
      }
    } else {
      other = lists.swap_remove(rng.below(lists.size))
      joined = rows.concat(rows.root(one[0]), rows.root(other[0]))
      expect in_order(rows, joined) == one + other
      lists.push(one + other)
    }
  }
}
