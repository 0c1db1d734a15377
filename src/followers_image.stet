// The followers' part of an image, which is just their rows. An opening numbers its tokens afresh,
// from the start of the first row to the end of the last. So the brackets of ended groups take no
// room, and no image can choose a treap's shape.
part of followers

// A row's numbers in order, with none for each bracket. A pair that no group claims has the guests.
// Guests came after the format was fixed, and have no field of their own so that older images still
// open, and an image without any has the same bytes as it had then.
pub type RowImage = List<Size?>

pub Group is Bytes

// Each token's position in an image, which is how a stored group names its brackets.
pub type TokenPositions { positions: List<Size> }

pub fn TokenPositions.of(self, group: Group) -> Group {
  Group { opening: @positions[group.opening], closing: @positions[group.closing] }
}

// Returns the rows of these trails, which have to include all that are in use.
pub fn Followers.image(self, trails: [Size]) -> (List<RowImage>, TokenPositions) {
  var rows = List<RowImage>(), positions = List<Size>.filled(@tokens.size, 0), count: Size = 0
  for trail in trails {
    tokens = @rows.tokens(@row(trail))
    rows.push(tokens.map(token => @tokens[token].number))
    for token in tokens {
      positions[token] = count
      count += 1
    }
  }

  (rows, TokenPositions { positions })
}

// Returns the forgotten numbers, as a row with no brackets. A mere count of them would let a small
// image claim any amount of memory.
pub fn Followers.forgotten(self) -> RowImage {
  var row = RowImage()
  for number, token in @numbers {
    if token is none { row.push(number) }
  }

  row
}

// Gives each row to the trail that has its index. Returns none unless the rows and `forgotten` have
// each number once between them, and these are exactly the rows' groups, apart from guests.
pub fn Followers.open(rows: [RowImage], groups: [Group], forgotten: [Size?] = []) -> Followers? {
  claim if result is some(followers) {
    followers.is_sound() and every number: Size {
      if followers.followed(number) is some(trail) { trail < rows.size }
    }
  }

  guests = try match_brackets(rows, groups)
  var followers = Followers.new()
  for trail, row in rows {
    invariant followers.is_laid_out() and followers.roots.size <= rows.size

    for number in row { followers.append(trail, number) }
  }

  followers.numbers = try index_numbers(followers.tokens, forgotten.size)
  if followers.forgotten() != forgotten { return none }
  if not guests.all((_, group) => followers.has_members(group)) { return none }
  followers.guests = guests
  followers
}

fn Followers.append(edit self, trail: Size, number: Size?) {
  proved require @is_laid_out()
  claim @is_laid_out()
  claim @roots.size == max(old @roots.size, trail + 1)

  token = @add_token(number)
  @set_row(trail, @rows.concat(@row(trail), token))
}

// Returns each number's token, or none if a number is too large or repeated.
fn index_numbers(tokens: [Token], forgotten_count: Size) -> List<Size?>? {
  claim if result is some(numbers) {
    (every number, held in numbers {
      if held is some(at) { at < tokens.size and tokens[at].number == number }
    })
      and every at, token in tokens {
        if token.number is some(number) { number < numbers.size and numbers[number] == at }
      }
  }

  count = tokens.count(token => token.number is not none) + forgotten_count
  var found = List<Size?>.filled(count, none)
  for at, token in tokens {
    number = token.number else continue
    if number >= found.size or found[number] is not none { return none }
    found[number] = at
  }

  found
}

// Checks that the groups nest within the rows and share no bracket, and returns the pair that's
// left over for each row's guests. Returns none if they don't nest, or if a row has anything left
// over but one pair that's outside all of its groups.
fn match_brackets(rows: [RowImage], groups: [Group]) -> Map<Size, Group>? {
  closings = Map.of(groups, group => (group.opening, group.closing))
  var guests = Map<Size, Group>(), unclosed = List<Size>(), token: Size = 0, opened = 0
  for trail, row in rows {
    var left_over = List<Size>()
    for number in row {
      if number is none {
        if closings.get(token) is some(closing) {
          unclosed.push(closing)
          opened += 1
        } else if unclosed.is_empty() {
          left_over.push(token)
        } else if unclosed.pop() != token {
          return none
        }
      }

      token += 1
    }

    if not unclosed.is_empty() { return none }
    match left_over {
      [] => {}
      [opening, closing] => guests[trail] = Group { opening, closing }
      else => return none
    }
  }

  if opened == groups.size { guests } else { none }
}

// What's true partway through an opening: each token is in a trail's row, and none is free.
spec fn Followers.is_laid_out(self) -> Bool {
  @tokens.size == @rows.size()
    and @free.is_empty()
    and (every trail, row in @roots {
      if row is some(root) { @rows.is_row(root) and @tokens[root].trail == trail }
    })
    and every token in 0..@tokens.size { @is_placed(token) }
}
