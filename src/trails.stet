// Follows each bookmarked name from one file to the next.
//
// A save that swaps in a new file ends the old identity, and the part may have moved since it was
// bookmarked, so the bookmark's own clues can all be stale. The volume therefore keeps a trail for
// the name, which a move carries along and a save hands over. A trail keeps no history, so a
// finished save costs no memory.
//
// Some editors clear the name first, by removing the file or setting it aside as a backup. Its
// trail then waits at the vacant name, and the next arrival there either takes it or ends the wait.
//
// A librarian who renumbers parts makes the same moves, and only shows it by giving the set-aside
// file an ordinary name again. So when a trail leaves such a file, its followers are kept as a
// group, which the file takes back if it returns. Once the file is gone, the save is final.
//
// A trail whose name is removed lends its followers to another name of the file, if there is one.
// They go as a group too, which the trail takes back if a save comes while it waits.
//
// If the saved version has a trail too, the two merge. The saved part's followers are guests until
// the next move or save, since the name that the file came from was never their part's.
part trails_image, trails_rules, trails_sweep

import bytes { Bytes }
import ./followers { Followers, Group, RowImage }
import ./identities { FileId }
import ./scratch { Home, Shift }
import ./tree { Kind, Place, Tree }

// A Place that owns its name.
data Spot { folder: FileId, name: Text }

fn spot_of(place: Place) -> Spot { Spot { folder: place.folder, name: place.name } }

fn Spot.place(self) -> Place { Place { folder: @folder, name: @name } }

// A vacant name where a save may come. `stay` is the index of the stay that began when the file was
// set aside from it, and is none if the name was removed. If the file was already set aside under
// that name, `home` is where it first came from.
type Wait { spot: Spot, stay: Size?, home: Home? }

// A file that's made where one was merely removed isn't a save, since nothing ties the two.
fn Wait.is_for_new_file(self) -> Bool { @stay is not none }

// Whether a file that arrives from here comes from a scratch name.
fn Wait.is_saved_from(self, tree: Tree, source: Place) -> Bool {
  place = @spot.place()
  (@home else Home.of(tree, place)).shift(tree, source, place) == :fewer_signs
}

// The latest version of a bookmarked file, which may be gone, and the name that it had last.
// `former` is the name that its last move left, and `made_way` is whether that move made way for a
// save there. If the name was removed while the file had others, `loan` has the followers that went
// to one of those. `waits` are oldest first.
pub type Trail {
  pub readonly file: FileId,
  kind: Kind,
  spot: Spot,
  former: Spot? = none,
  made_way: Bool = false,
  waits: List<Wait> = [],
  loan: Group? = none,
}

pub fn Trail.place(self) -> Place { @spot.place() }

// Where a saved version might be if its save wasn't recognized, with the likeliest first.
pub fn Trail.last_places(self, is_guest: Bool) -> List<Place> {
  if is_guest { return [@place()] }
  former = @former?.place() else return [@place()]
  if @made_way { [former, @place()] } else { [@place(), former] }
}

fn Trail.take_wait(edit self, place: Place) -> Wait {
  at = @waits.find_where(wait => wait.spot.place() == place)
  @waits.remove(at else panic("a trail lists its waits"))
}

// A followed file's time under scratch names. A file is set aside just as long as it has a stay.
// `group` has the followers that it lost to the file that took its old name, if one did.
type Stay { home: Home, group: Group? = none }

// A file's later stays only last if they have a group, or a tour of scratch folders would slow down
// with each move. This leaves room for a hidden library, a few sorting folders and a save.
const lasting_stays = 8

// The stays that a moving file takes along, how many of them it already had, and whether the move
// has ended any.
type Departure { stays: List<Stay>, kept: Size, is_return: Bool }

fn Departure.was_set_aside(self) -> Bool { @is_return or @kept > 0 }

fn Departure.begins_stay(self) -> Bool { @stays.size > @kept }

fn Departure.is_set_aside(self) -> Bool { not @stays.is_empty() }

// A bookmark holds a number, and `followers` knows the index in `slots` of that number's trail.
// `named` has the trails whose name is still there, and `waiting` has the trail that waits at each
// vacant name. `free` has the slots that hold no trail.
// `stays` has those of the file at each name, oldest first, as it can be set aside again.
pub type Trails {
  followers: Followers = Followers.new(),
  slots: List<Trail?> = [],
  free: List<Size> = [],
  named: Map<Spot, Size> = Map(),
  waiting: Map<Spot, Size> = Map(),
  stays: Map<Spot, List<Stay>> = Map(),
}
  claim @followers.is_sound()
  claim @is_indexed()
  // No number is left on a free slot, where the next trail to start would inherit it.
  claim every number: Size {
    if @followers.followed(number) is some(slot) { @held(slot) is not none }
  }

// A file that has just been given a name.
pub data Arrival { file: FileId, kind: Kind, place: Place }

pub fn Trails.new() -> Trails { Trails {} }

// Returns a number that follows this name's trail, and starts one if it has none.
pub fn Trails.follow(edit self, file: FileId, kind: Kind, place: Place) -> Size {
  @followers.enroll(@start(file, kind, place))
}

// Returns the trail that a number follows, or none if the number was never issued or is forgotten.
pub fn Trails.get(self, number: Size) -> read Trail? { @trail(try @followers.trail_of(number)) }

// Whether a number's part was saved by the last move of the file that it follows.
pub fn Trails.is_guest(self, number: Size) -> Bool { @followers.is_guest(number) }

pub fn Trails.created(edit self, arrival: Arrival) {
  @end_wait(arrival, wait => wait.is_for_new_file())
}

pub fn Trails.linked(edit self, tree: Tree, source: Place, arrival: Arrival) {
  @end_wait(arrival, wait => wait.is_saved_from(tree, source))
}

// `left` is one of the names that the file still has, if any.
pub fn Trails.removed(edit self, place: Place, file: FileId, left: Place?) {
  home: Home? = @home_at(place)
  @settle(place)
  slot = @lift(place) else return
  @begin_wait(slot, Wait { spot: spot_of(place), stay: none, home })
  if left is some(other) { @lend(slot, file, other) }
}

// Lends the followers of a trail that has lost its name to another name of its file. The two trails
// don't merge yet, as a save may still come to the first name and leave the other alone.
fn Trails.lend(edit self, slot: Size, file: FileId, place: Place) {
  is_new = not @named.has(spot_of(place))
  other = @start(file, :file, place)
  if is_new { @set_former(other, @trail(slot).spot) }
  @trail(slot).loan = @followers.enclose(slot)
  @followers.merge(slot, other, makes_guests: false)
  @end_loan(slot)
}

// Takes back the followers that a trail lent, if it did, and returns the trail that they were on.
fn Trails.recall_loan(edit self, slot: Size) -> Size? {
  group = try @trail(slot).loan.take()
  @followers.withdraw(group, slot)
}

// Once a trail waits no more, the followers that it lent stay where they are, and it ends.
fn Trails.end_loan(edit self, slot: Size) {
  claim @follows_as(old self)

  if not @trail(slot).waits.is_empty() { return }
  group = @trail(slot).loan.take() else return
  @prune(slot)
  @prune(@followers.dissolve(group))
}

pub fn Trails.renamed(edit self, tree: Tree, source: Place, arrival: Arrival, shift: Shift) {
  departure = @begin_stay(tree, source, arrival.place, @end_stays(tree, source, arrival))
  is_backup = @is_next_backup(tree, source, arrival.place, departure)

  // If a set-aside file is replaced, only an editor's new version of it takes over its stays.
  if @home_at(arrival.place) is not none {
    is_known = departure.was_set_aside() or @named.has(spot_of(source))
    if is_known or is_backup { @settle(arrival.place) }
  }

  makes_way = shift == :more_signs and not departure.is_return
  own = @lift(source)
  replaced = @lift(arrival.place)
  if own is some(slot) { @carry(slot, arrival.place, departure, makes_way) }
  var is_new_file = false
  if replaced is some(slot) and not is_backup {
    @hand_over(slot, own, arrival)
  } else {
    // An editor may give any name to the new file that it writes beside a part.
    is_draft = source.folder == arrival.place.folder and not @is_bookmarked(own, departure)
    is_set_aside_part = @is_set_aside_part(own, departure)
    if replaced is some(slot) { @bury(tree, slot) }

    is_save = @end_wait(arrival, wait => {
      if is_draft and wait.is_for_new_file() { return true }

      // A part that was set aside isn't an editor's new version of another.
      if departure.was_set_aside() or (is_set_aside_part and wait.home is not none) { return false }
      wait.is_saved_from(tree, source)
    })

    is_new_file = is_draft and is_save
  }

  @keep_stays(arrival.place, departure.stays)

  // It counts as created here, so it has no home to go back to.
  if is_new_file { @settle(arrival.place) }
}

// Whether any bookmark follows a moving file, or would if it came back. Having a trail or a group
// doesn't show that, since an earlier backup may have taken back all of their followers.
fn Trails.is_bookmarked(self, own: Size?, departure: Departure) -> Bool {
  (own is some(slot) and @followers.is_followed(slot))
    or departure.stays.any(stay => stay.group is some(group) and @followers.has_members(group))
}

// Whether a move leaves a bookmarked file under a scratch name. Then it's never the save of another
// set-aside part, however the two names that it moves between compare.
fn Trails.is_set_aside_part(self, own: Size?, departure: Departure) -> Bool {
  departure.is_set_aside() and @is_bookmarked(own, departure)
}

// Whether a moving file would take back every bookmark that follows this name, if it came back.
fn Trails.is_backup_of(self, departure: Departure, place: Place) -> Bool {
  slot = @named.get(spot_of(place)) else return false
  departure.stays.any(stay => stay.group is some(group) and @followers.has_all(group, slot))
}

// Whether a move sets its file aside over a followed backup. Backups of unrelated files can share a
// name, so one isn't a version of the last.
fn Trails.is_next_backup(
  self,
  tree: Tree,
  source: Place,
  target: Place,
  departure: Departure,
) -> Bool {
  home = @home_at(target) else {
    // What's there was bookmarked in those folders, so only its name can make it a backup.
    return departure.begins_stay() and scratch.path_shift(source.name, target.name) == :more_signs
  }

  is_set_aside_part = @is_set_aside_part(@named.get(spot_of(source)), departure)
  if is_set_aside_part and not @is_backup_of(departure, target) { return true }
  if departure.is_return { return false }
  match home.shift(tree, source, target) {
    :more_signs => true
    :level => departure.begins_stay()
    :fewer_signs => false
  }
}

// A trail has lost its name to another backup, but its file may have other names.
fn Trails.bury(edit self, tree: Tree, slot: Size) {
  file = @trail(slot).file
  if tree.has(file) and tree.first_place(file) is some(other) { @lend(slot, file, other) }
}

// One of the two moves in an exchange. `own` is the file's lifted trail, and `is_aside` says
// whether that's going to a scratch name, leaving out the folders that the file first came from.
type Move { arrival: Arrival, departure: Departure, own: Size?, is_aside: Bool }

// Two files have traded names. Each trail goes with its file, unless one file is the other's save.
// No name is left vacant, so neither move makes way for a later save.
pub fn Trails.exchanged(edit self, tree: Tree, one: Arrival, other: Arrival) {
  (first, second) = if other.place.precedes(one.place) { (other, one) } else { (one, other) }

  // Both returns come first, since one can leave the other file with no trail to set aside.
  to_second = @end_stays(tree, first.place, second)
  to_first = @end_stays(tree, second.place, first)
  var incoming = @begin_move(tree, first.place, second, to_second)
  var outgoing = @begin_move(tree, second.place, first, to_first)
  if @is_save(outgoing, incoming) { swap(edit incoming, edit outgoing) }
  if incoming.own is some(slot) {
    @carry(slot, incoming.arrival.place, incoming.departure, makes_way: false)
  }

  if outgoing.own is some(slot) {
    if @is_save(incoming, outgoing) {
      outgoing.departure.stays[outgoing.departure.kept].group = @followers.enclose(slot)
      @hand_over(slot, incoming.own, incoming.arrival)
    } else {
      @carry(slot, outgoing.arrival.place, outgoing.departure, makes_way: false)
    }
  }

  @keep_stays(incoming.arrival.place, take incoming.departure.stays)
  @keep_stays(outgoing.arrival.place, take outgoing.departure.stays)
}

fn Trails.begin_move(
  edit self,
  tree: Tree,
  source: Place,
  arrival: Arrival,
  take ended: Departure,
) -> Move {
  from arrival

  departure = @begin_stay(tree, source, arrival.place, ended)
  is_aside = departure.begins_stay()
    and departure.stays[0].home.shift(tree, source, arrival.place) == :more_signs
  Move { arrival, departure, own: @lift(source), is_aside }
}

// Whether an exchange puts an editor's new version in the outgoing file's place.
fn Trails.is_save(self, incoming: Move, outgoing: Move) -> Bool {
  if not outgoing.is_aside or incoming.departure.was_set_aside() { return false }

  // Parts in two hidden libraries each seem to be set aside for the other.
  is_part = @is_set_aside_part(incoming.own, incoming.departure)
  not (is_part and (incoming.is_aside or outgoing.departure.was_set_aside()))
}

// Takes the stays off a name that its file is leaving, and ends those for which the new name is an
// ordinary one. It may free any trail that it empties, so it has to run before one is lifted.
fn Trails.end_stays(edit self, tree: Tree, source: Place, arrival: Arrival) -> Departure {
  var stays = take_at(edit @stays, source) else []
  if stays.find_where(stay => stay.home.is_ordinary(tree, arrival.place)) is some(first) {
    for stay in stays.split_off(first) {
      if stay.group is some(group) {
        @take_back(group, @start(arrival.file, arrival.kind, source))
      }
    }

    return Departure { stays, kept: first, is_return: true }
  }

  Departure { kept: stays.size, stays, is_return: false }
}

// Adds a stay if the move takes a followed file to a scratch name, and isn't a return.
fn Trails.begin_stay(
  self,
  tree: Tree,
  source: Place,
  target: Place,
  take departure: Departure,
) -> Departure {
  if departure.is_return or not @named.has(spot_of(source)) { return departure }

  // This doesn't go by the shift, since a move out of a hidden library can reach a scratch name
  // without gaining any signs.
  home = Home.of(tree, source)
  if home.is_ordinary(tree, target) { return departure }
  var stays = take departure.stays
  if stays.size > lasting_stays and stays[stays.size - 1].group is none { _ = stays.pop() }
  kept = stays.size
  stays.push(Stay { home })
  Departure { stays, kept, is_return: false }
}

// Moves a group's members to a trail, and frees either trail if it's left with no followers.
fn Trails.take_back(edit self, group: Group, slot: Size) {
  proved require @held(slot) is not none

  other = @followers.withdraw(group, slot)
  if other != slot { @prune(other) }
  @prune(slot)
}

// Where the file at this name first came from, if it's set aside.
fn Trails.home_at(self, place: Place) -> read Home? {
  from self

  if @stays.is_empty() { return none }
  (try @stays.get(spot_of(place)))[0].home
}

fn Trails.keep_stays(edit self, place: Place, take stays: List<Stay>) {
  if not stays.is_empty() { @stays.put(spot_of(place), stays) }
}

// The file at this name can no longer return, so its groups stay with the saved versions.
fn Trails.settle(edit self, place: Place) {
  for stay in take_at(edit @stays, place) else return {
    if stay.group is some(group) { @prune(@followers.dissolve(group)) }
  }
}

// Returns the slot of this name's trail, and starts one if it has none.
fn Trails.start(edit self, file: FileId, kind: Kind, place: Place) -> Size {
  claim @is_named(result)
  claim every slot: Size {
    if (old self).held(slot) is some(trail) {
      @held(slot) == trail and @is_named(slot) == (old self).is_named(slot)
    }
  }

  vacant = @free.last() else @slots.size
  slot = @named.get_or_insert(spot_of(place), vacant)
  if slot == vacant {
    if @free.pop() is none { @slots.push(none) }
    @slots[slot] = Trail { file, kind, spot: spot_of(place) }
  }

  slot
}

// Ends a trail if it has lost all of its followers.
fn Trails.prune(edit self, slot: Size) {
  claim @follows_as(old self)

  if @followers.uses(slot) { return }
  @discard(slot)
}

fn Trails.discard(edit self, slot: Size) {
  proved require every number: Size { @followers.followed(number) != slot }

  @unindex(slot)
  @slots[slot] = none
  @free.push(slot)
}

// Takes the trail off a name that its file is leaving, if it has one.
fn Trails.lift(edit self, place: Place) -> Size? { take_at(edit @named, place) }

fn Trails.begin_wait(edit self, slot: Size, take wait: Wait) {
  spot = wait.spot
  @trail(slot).waits.push(wait)
  @waiting.put(spot, slot)
}

// Ends any wait at the arrival's name, and hands the trail over if this is its save. Returns
// whether it was.
fn Trails.end_wait(edit self, arrival: Arrival, is_save: fn(Wait) -> Bool) -> ignorable Bool {
  slot = take_at(edit @waiting, arrival.place) else return false
  wait = @trail(slot).take_wait(arrival.place)
  if not is_save(wait) or @trail(slot).kind != arrival.kind {
    @end_loan(slot)
    return false
  }

  // A backup that's still there may yet return for its followers.
  backup = @trail(slot).spot
  if wait.stay is some(stay) and @named.get(backup) == slot {
    @stays[backup][stay].group = @followers.enclose(slot)
  }

  @hand_over(slot, @lift(arrival.place), arrival)
  true
}

// Ends a trail's waits, apart from its first few.
fn Trails.drop_waits(edit self, slot: Size, spared: Size) {
  claim @follows_as(old self)

  while @trail(slot).waits.size > spared {
    @waiting.swap_remove(@trail(slot).waits[@trail(slot).waits.size - 1].spot)
    _ = @trail(slot).waits.pop()
  }
}

// Moves a lifted trail along with its file. It goes on waiting for the stays that the file kept.
fn Trails.carry(edit self, slot: Size, place: Place, departure: Departure, makes_way: Bool) {
  proved require @is_lifted(slot)
  claim every other: Size {
    if other != slot and (old self).is_lifted(other) { @is_lifted(other) }
  }

  kept = departure.kept
  @drop_waits(slot, @trail(slot).waits.count(wait => wait.stay is some(stay) and stay < kept))
  former = replace(edit @trail(slot).spot, spot_of(place))
  @set_former(slot, former, makes_way)
  if makes_way {
    home = departure.stays[..kept].first()?.home
    @begin_wait(slot, Wait { spot: former, stay: kept, home })
  }

  @named.put(spot_of(place), slot)
}

// Passes a saved part's trail to the file that was swapped in. `arriving` is that file's own trail,
// if it has one, which has been carried to its new name and is merged into the part's.
fn Trails.hand_over(edit self, saved: Size, arriving: Size?, arrival: Arrival) {
  borrower = @recall_loan(saved)
  former = if arriving is some(slot) { @trail(slot).former } else { none }
  @restart(saved, arrival, former)
  if arriving is some(slot) {
    // Followers that were lent to the arriving file made its move with it, so they aren't guests.
    @followers.merge(slot, saved, makes_guests: borrower != arriving)
    @discard(slot)
  }

  if borrower is some(slot) and borrower != arriving { @prune(slot) }
  @prune(saved)
}

// Starts a trail afresh on another file, with the followers that it has and no waits.
fn Trails.restart(edit self, slot: Size, arrival: Arrival, take former: Spot?) {
  Arrival { file, kind, place } = arrival
  @unindex(slot)
  @slots[slot] = Trail { file, kind, spot: spot_of(place) }
  @set_former(slot, former)
  @named.put(spot_of(place), slot)
}

// A guest is a follower whose part never had the trail's former name, so guests end with that name.
fn Trails.set_former(edit self, slot: Size, take former: Spot?, made_way: Bool = false) {
  @followers.end_guests(slot)
  edit trail = @trail(slot)
  trail.former = former
  trail.made_way = made_way
}

fn Trails.unindex(edit self, slot: Size) {
  claim every spot: Spot { @waiting.get(spot) != slot and @named.get(spot) != slot }

  @drop_waits(slot, 0)
  spot = @trail(slot).spot
  if @named.get(spot) == slot { @named.swap_remove(spot) }
}

fn Trails.trail(self, slot: Size) -> edit Trail { @slots[slot] else panic("the slot is in use") }

fn take_at<T>(edit index: Map<Spot, T>, place: Place) -> T? {
  if index.is_empty() { none } else { index.swap_remove(spot_of(place)) }
}
