// The followers' part of an image, which is just their rows. An opening numbers its tokens afresh,
// from the start of the first row to the end of the last. So the brackets of ended groups take no
// room, and no image can choose a treap's shape.
part of followers

// A row's numbers in order, with none for each bracket.
pub type RowImage = List<Size?>

pub Group is Bytes

// What each token is called in an image.
pub type Renumbering { tokens: List<Size> }

pub fn Renumbering.of(self, group: Group) -> Group {
  Group { opening: @tokens[group.opening], closing: @tokens[group.closing] }
}

// Returns the rows of these trails, which have to include all that are in use.
pub fn Followers.image(self, trails: [Size]) -> (List<RowImage>, Renumbering) {
  var rows = List<RowImage>(), renumbered = List<Size>.filled(@tokens.size, 0), count: Size = 0
  for trail in trails {
    tokens = @rows.tokens(@row(trail))
    rows.push(tokens.map(token => @tokens[token].number))
    for token in tokens {
      renumbered[token] = count
      count += 1
    }
  }

  (rows, Renumbering { tokens: renumbered })
}

// Gives each row to the trail that has its index. Returns none unless the rows have each number
// once, and these are exactly their groups.
pub fn Followers.open(rows: [RowImage], groups: [Group]) -> Followers? {
  claim if result is some(followers) {
    followers.is_sound() and every number: Size {
      if followers.followed(number) is some(trail) { trail < rows.size }
    }
  }

  if not are_nested(rows, groups) { return none }
  var followers = Followers.new()
  for trail, row in rows {
    for number in row {
      token = followers.add_token(number)
      followers.set_row(trail, followers.rows.concat(followers.row(trail), token))
    }
  }

  followers.numbers = try index_numbers(followers.tokens)
  followers
}

// Returns each number's token, or none if a number is skipped or repeated.
fn index_numbers(tokens: [Token]) -> List<Size>? {
  var numbers = List<Size>.filled(tokens.count(token => token.number is not none), 0)
  for at, token in tokens {
    number = token.number else continue
    if number >= numbers.size { return none }
    numbers[number] = at
  }

  for number, at in numbers {
    if tokens[at].number != number { return none }
  }

  numbers
}

// Whether each bracket is in just one group, and the groups nest within the rows.
fn are_nested(rows: [RowImage], groups: [Group]) -> Bool {
  closings = Map.of(groups, group => (group.opening, group.closing))
  var unclosed = List<Size>(), token: Size = 0, opened = 0
  for row in rows {
    for number in row {
      if number is none {
        if closings.get(token) is some(closing) {
          unclosed.push(closing)
          opened += 1
        } else if unclosed.pop() != token {
          return false
        }
      }

      token += 1
    }

    if not unclosed.is_empty() { return false }
  }

  opened == groups.size
}
