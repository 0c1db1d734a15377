// Follows each bookmarked name from one file to the next.
//
// A save that swaps in a new file ends the old identity, and the part may have moved since it was
// bookmarked, so the bookmark's own clues can all be stale. The volume therefore keeps a trail for
// the name, which a move carries along and a save hands over. A trail keeps no history, so saves
// cost no memory.
import ./identities { FileId }
import ./tree { Place }

// A Place that owns its name.
data Spot { folder: FileId, name: Text }

fn spot_of(place: Place) -> Spot { Spot { folder: place.folder, name: place.name } }

fn Spot.place(self) -> Place { Place { folder: @folder, name: @name } }

// The latest version of a bookmarked file, which may be gone, and the name that it had last.
pub type Trail { pub readonly file: FileId, spot: Spot }

pub fn Trail.place(self) -> Place { @spot.place() }

// Trails join when one bookmarked file replaces another. `height` is the longest chain of joins
// that ends at a slot, and is kept logarithmic by joining the lower slot to the higher.
type Slot { state: State, height: u8 = 0 }
type State = open(Trail) | joined(Size)

// A trail's number is its index in `slots`. `named` has the open trails whose name is still there.
pub type Trails { slots: List<Slot> = [], named: Map<Spot, Size> = Map() }

pub fn Trails.new() -> Trails { Trails {} }

// Returns the number of this name's trail, and starts one if it has none.
pub fn Trails.follow(edit self, place: Place, file: FileId) -> Size {
  number = @named.get_or_insert(spot_of(place), @slots.size)
  if number == @slots.size {
    @slots.push(Slot { state: :open(Trail { file, spot: spot_of(place) }) })
  }

  number
}

// Returns where a trail has led, or none if there's no trail with this number.
pub fn Trails.get(self, number: Size) -> read Trail? {
  var at = number
  loop {
    match (try @slots.get(at)).state {
      :open(trail) => return trail
      :joined(next) => at = next
    }
  }
}

pub fn Trails.removed(edit self, place: Place) { _ = @lift(place) }

// The file has moved from source to target, where it may have replaced another.
pub fn Trails.renamed(edit self, file: FileId, source: Place, target: Place) {
  if @lift(target) is some(replaced) {
    @settle(if @lift(source) is some(own) { @join(own, replaced) } else { replaced }, file, target)
  } else if @lift(source) is some(own) {
    @settle(own, file, target)
  }
}

// Two files have traded names, and each one's trail goes with it.
pub fn Trails.exchanged(edit self, one: Place, other: Place) {
  from_one = @lift(one)
  from_other = @lift(other)
  if from_one is some(number) { @settle(number, @open(number).file, other) }
  if from_other is some(number) { @settle(number, @open(number).file, one) }
}

// Takes the trail off a name, if it has one.
fn Trails.lift(edit self, place: Place) -> Size? {
  if @named.is_empty() { none } else { @named.swap_remove(spot_of(place)) }
}

fn Trails.settle(edit self, number: Size, file: FileId, place: Place) {
  @open(number) = Trail { file, spot: spot_of(place) }
  @named.put(spot_of(place), number)
}

// Returns the one of the two trails that stays open.
fn Trails.join(edit self, one: Size, other: Size) -> Size {
  (low, high) = if @slots[one].height < @slots[other].height { (one, other) } else { (other, one) }
  @slots[low].state = :joined(high)
  @slots[high].height = max(@slots[high].height, @slots[low].height + 1)
  high
}

fn Trails.open(self, number: Size) -> edit Trail {
  :open(trail) = edit @slots[number].state else panic("only open trails are indexed by name")
  trail
}
