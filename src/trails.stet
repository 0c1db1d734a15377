// Follows each bookmarked name from one file to the next.
//
// A save that swaps in a new file ends the old identity, and the part may have moved since it was
// bookmarked, so the bookmark's own clues can all be stale. The volume therefore keeps a trail for
// the name, which a move carries along and a save hands over. A trail keeps no history, so a
// finished save costs no memory.
//
// Some editors clear the name first, by removing the file or setting it aside as a backup. Its
// trail then waits at the vacant name, and the next arrival there either takes it or ends the wait.
//
// A librarian who renumbers parts makes the same moves, and only shows it by giving the set-aside
// file an ordinary name again. So when a trail leaves such a file, its followers are kept as a
// group, which the file takes back if it returns. Once the file is gone, the save is final.
//
// A trail whose name is removed lends its followers to another name of the file, if there is one.
// They go as a group too, which the trail takes back if a save comes while it waits.
//
// If the saved version has a trail too, the two merge. The saved part's followers are guests until
// the next move or save, since the name that the file came from was never their part's.
//
// This file has the bookkeeping. What counts as a save is judged in trails_saves.stet.
part trails_image, trails_rules, trails_saves, trails_sweep

import bytes { Bytes }
import ./followers { Followers, Group, RowImage }
import ./identities { FileId }
import ./scratch { Home, Shift }
import ./tree { Kind, Place, Tree }

// A Place that owns its name.
data Spot { folder: FileId, name: Text }

fn spot_of(place: Place) -> Spot { Spot { folder: place.folder, name: place.name } }

fn Spot.place(self) -> Place { Place { folder: @folder, name: @name } }

// A vacant name where a save may come. `stay` is the index of the stay that began when the file was
// set aside from it, and is none if the name was removed. If the file was already set aside under
// that name, `home` is where it first came from.
type Wait { spot: Spot, stay: Size?, home: Home? }

// A wait that an arrival is ending, with the trail that had it and the kind of that trail's file.
type Waiter { slot: Size, kind: Kind, wait: Wait }

// The latest version of a bookmarked file, which may be gone, and the name that it had last.
// `former` is the name that its last move left, and `made_way` is whether that move made way for a
// save there. If the name was removed while the file had others, `loan` has the followers that went
// to one of those. `waits` are oldest first.
pub type Trail {
  pub readonly file: FileId,
  kind: Kind,
  spot: Spot,
  former: Spot? = none,
  made_way: Bool = false,
  waits: List<Wait> = [],
  loan: Group? = none,
}

pub fn Trail.place(self) -> Place { @spot.place() }

// Where a saved version might be if its save wasn't recognized, with the likeliest first.
pub fn Trail.last_places(self, is_guest: Bool) -> List<Place> {
  if is_guest { return [@place()] }
  former = @former?.place() else return [@place()]
  if @made_way { [former, @place()] } else { [@place(), former] }
}

fn Trail.take_wait(edit self, place: Place) -> Wait {
  at = @waits.find_where(wait => wait.spot.place() == place)
  @waits.remove(at else panic("a trail lists its waits"))
}

// A followed file's time under scratch names. A file is set aside just as long as it has a stay.
// `group` has the followers that it lost to the file that took its old name, if one did.
type Stay { home: Home, group: Group? = none }

// A file's later stays only last if they have a group, or a tour of scratch folders would slow down
// with each move. This leaves room for a hidden library, a few sorting folders and a save.
const lasting_stays = 8

// A file on its way from one name to another, by a rename or as half of an exchange.
type Move {
  source: Place,
  arrival: Arrival,

  // Its trail as the move is judged. Settling another file's stays may then free that.
  slot: Size? = none,

  // The stays that it takes along, how many of them it already had, and whether it has come back
  // from any others.
  stays: List<Stay>,
  kept: Size,
  is_return: Bool,

  // Whether its trail is to wait at the source for a save.
  makes_way: Bool = false,
}

fn Move.target(self) -> Place { @arrival.place }

// Whether the file was set aside before this move.
fn Move.was_set_aside(self) -> Bool { @is_return or @kept > 0 }

fn Move.begins_stay(self) -> Bool { @stays.size > @kept }

// A bookmark holds a number, and `followers` knows the index in `slots` of that number's trail.
// `named` has the trails whose name is still there, and `waiting` has the trail that waits at each
// vacant name. `free` has the slots that hold no trail.
// `stays` has those of the file at each name, oldest first, as it can be set aside again.
pub type Trails {
  followers: Followers = Followers.new(),
  slots: List<Trail?> = [],
  free: List<Size> = [],
  named: Map<Spot, Size> = Map(),
  waiting: Map<Spot, Size> = Map(),
  stays: Map<Spot, List<Stay>> = Map(),
}
  claim @followers.is_sound()
  claim @is_indexed()
  // No number is left on a free slot, where the next trail to start would inherit it.
  claim every number: Size {
    if @followers.followed(number) is some(slot) { @held(slot) is not none }
  }

// A file that has just been given a name.
pub data Arrival { file: FileId, kind: Kind, place: Place }

pub fn Trails.new() -> Trails { Trails {} }

// Returns a number that follows this name's trail, and starts one if it has none.
pub fn Trails.follow(edit self, file: FileId, kind: Kind, place: Place) -> Size {
  @followers.enroll(@start(file, kind, place))
}

// Returns the trail that a number follows, or none if the number was never issued or is forgotten.
pub fn Trails.get(self, number: Size) -> read Trail? { @trail(try @followers.trail_of(number)) }

// Whether a number's part was saved by the last move of the file that it follows.
pub fn Trails.is_guest(self, number: Size) -> Bool { @followers.is_guest(number) }

pub fn Trails.created(edit self, arrival: Arrival) {
  waiter = @take_waiter(arrival.place) else return
  @end_wait(waiter, none, arrival, is_save: waiter.is_saved_by_new_file(arrival))
}

pub fn Trails.linked(edit self, tree: Tree, source: Place, arrival: Arrival) {
  waiter = @take_waiter(arrival.place) else return
  @end_wait(waiter, none, arrival, is_save: waiter.is_saved_from_scratch(tree, source, arrival))
}

// `left` is one of the names that the file still has, if any.
pub fn Trails.removed(edit self, place: Place, file: FileId, left: Place?) {
  stays = take_at(edit @stays, place)
  if stays is some(ended) { @settle(ended) }
  slot = @lift(place) else return
  @begin_wait(slot, Wait { spot: spot_of(place), stay: none, home: stays?.first()?.home })
  if left is some(other) { @lend(slot, file, other) }
}

// Lends the followers of a trail that has lost its name to another name of its file. The two trails
// don't merge yet, as a save may still come to the first name and leave the other alone.
fn Trails.lend(edit self, slot: Size, file: FileId, place: Place) {
  other = @start(file, :file, place)
  is_new = not @followers.uses(other)
  if is_new { @set_former(other, @trail(slot).spot) }
  @trail(slot).loan = @followers.enclose(slot)
  @followers.merge(slot, other, makes_guests: false)
  @end_loan(slot)
}

// Takes back the followers that a trail lent, if it did, and returns the trail that they were on.
fn Trails.recall_loan(edit self, slot: Size) -> Size? {
  group = try @trail(slot).loan.take()
  @followers.withdraw(group, slot)
}

// Once a trail waits no more, the followers that it lent stay where they are, and it ends.
fn Trails.end_loan(edit self, slot: Size) {
  claim @follows_as(old self)

  if not @trail(slot).waits.is_empty() { return }
  group = @trail(slot).loan.take() else return
  @prune(slot)
  @prune(@followers.dissolve(group))
}

pub fn Trails.renamed(edit self, tree: Tree, source: Place, arrival: Arrival, path_shift: Shift) {
  var move = @begin_move(tree, source, arrival)
  @begin_stay(tree, edit move)
  move.makes_way = move.is_making_way(path_shift)
  if @take_waiter(arrival.place) is some(waiter) {
    verdict = @judge_filling(tree, move, waiter)
    @fill(move, waiter, verdict)
  } else {
    verdict = @judge_replacing(tree, move)
    @replace(tree, move, verdict)
  }
}

// Moves a file to a vacant name where a trail was waiting.
fn Trails.fill(edit self, take move: Move, waiter: Waiter, verdict: Filling) {
  arriving = @lift(move.source)
  if arriving is some(slot) { @carry(slot, move) }
  @end_wait(waiter, arriving, move.arrival, is_save: verdict != :no_save)
  if verdict == :draft { @settle(move.stays) } else { @keep_stays(move) }
}

// Moves a file to any other name, which may have had a trail, stays, both or neither.
fn Trails.replace(edit self, tree: Tree, take move: Move, verdict: Replacing) {
  if verdict != :save { @settle(@take_stays(move.target())) }
  (arriving, replaced) = (@lift(move.source), @lift(move.target()))
  if arriving is some(slot) { @carry(slot, move) }
  if replaced is some(slot) {
    if verdict == :next_backup {
      @bury(tree, slot)
    } else {
      @hand_over(slot, arriving, move.arrival)
    }
  }

  @keep_stays(move)
}

// A trail has lost its name to another backup, but its file may have other names.
fn Trails.bury(edit self, tree: Tree, slot: Size) {
  file = @trail(slot).file
  if tree.has(file) and tree.first_place(file) is some(other) { @lend(slot, file, other) }
}

// Two files have traded names. No name is left vacant, so neither move makes way for a later save.
pub fn Trails.exchanged(edit self, tree: Tree, one: Arrival, other: Arrival) {
  (first, second) = if other.place.precedes(one.place) { (other, one) } else { (one, other) }

  // Both returns come first, since one can leave the other file with no trail to set aside.
  var to_second = @begin_move(tree, first.place, second)
  var to_first = @begin_move(tree, second.place, first)
  @begin_stay(tree, edit to_second)
  @begin_stay(tree, edit to_first)
  match @judge_exchange(tree, to_first, to_second) {
    :one_is_save => @trade(to_first, to_second, is_save: true)
    :other_is_save => @trade(to_second, to_first, is_save: true)
    :no_save => @trade(to_second, to_first, is_save: false)
  }
}

// Each trail goes with its file, unless the incoming file is the outgoing one's save.
fn Trails.trade(edit self, take incoming: Move, take outgoing: Move, is_save: Bool) {
  (arriving, leaving) = (@lift(incoming.source), @lift(outgoing.source))
  if arriving is some(slot) { @carry(slot, incoming) }
  if leaving is some(slot) {
    if is_save {
      outgoing.stays[outgoing.kept].group = @followers.enclose(slot)
      @hand_over(slot, arriving, incoming.arrival)
    } else {
      @carry(slot, outgoing)
    }
  }

  @keep_stays(incoming)
  @keep_stays(outgoing)
}

// Takes the stays off a name that its file is leaving, and ends those for which the new name is an
// ordinary one. It may free any trail that it empties, so it has to run before one is lifted.
fn Trails.begin_move(edit self, tree: Tree, source: Place, arrival: Arrival) -> Move {
  from source, arrival

  var stays = @take_stays(source)
  first_ended = stays.find_where(stay => stay.home.is_ordinary(tree, arrival.place))
  if first_ended is some(first) {
    for stay in stays.split_off(first) {
      if stay.group is some(group) {
        @take_back(group, @start(arrival.file, arrival.kind, source))
      }
    }
  }

  Move { source, arrival, kept: stays.size, stays, is_return: first_ended is not none }
}

// Finds the moving file's trail. If it has one, a move to a scratch name adds a stay, unless it's a
// return.
fn Trails.begin_stay(self, tree: Tree, edit move: Move) {
  move.slot = @named.get(spot_of(move.source))
  if move.is_return or move.slot is none { return }

  // This doesn't go by the paths' shift, since a move out of a hidden library can reach a scratch
  // name without gaining any signs.
  home = Home.of(tree, move.source)
  if home.is_ordinary(tree, move.target()) { return }
  edit stays = move.stays
  if stays.size > lasting_stays and stays[stays.size - 1].group is none { _ = stays.pop() }
  move.kept = stays.size
  stays.push(Stay { home })
}

// Moves a group's members to a trail, and frees either trail if it's left with no followers.
fn Trails.take_back(edit self, group: Group, slot: Size) {
  proved require @held(slot) is not none

  other = @followers.withdraw(group, slot)
  if other != slot { @prune(other) }
  @prune(slot)
}

// Where the file at this name first came from, if it's set aside.
fn Trails.home_at(self, place: Place) -> read Home? {
  from self

  if @stays.is_empty() { return none }
  (try @stays.get(spot_of(place)))[0].home
}

fn Trails.take_stays(edit self, place: Place) -> List<Stay> { take_at(edit @stays, place) else [] }

fn Trails.keep_stays(edit self, take move: Move) {
  if not move.stays.is_empty() { @stays.put(spot_of(move.target()), take move.stays) }
}

// Ends the stays of a file that can no longer return, so their groups stay with the saved versions.
// Like `begin_move`, it may free a trail, so it can't run between a lift and a carry.
fn Trails.settle(edit self, stays: [Stay]) {
  for stay in stays {
    if stay.group is some(group) { @prune(@followers.dissolve(group)) }
  }
}

// Returns the slot of this name's trail, and starts one if it has none.
fn Trails.start(edit self, file: FileId, kind: Kind, place: Place) -> Size {
  claim @is_named(result)
  claim every slot: Size {
    if (old self).held(slot) is some(trail) {
      @held(slot) == trail and @is_named(slot) == (old self).is_named(slot)
    }
  }

  vacant = @free.last() else @slots.size
  slot = @named.get_or_insert(spot_of(place), vacant)
  if slot == vacant {
    if @free.pop() is none { @slots.push(none) }
    @slots[slot] = Trail { file, kind, spot: spot_of(place) }
  }

  slot
}

// Ends a trail if it has lost all of its followers.
fn Trails.prune(edit self, slot: Size) {
  claim @follows_as(old self)

  if @followers.uses(slot) { return }
  @discard(slot)
}

fn Trails.discard(edit self, slot: Size) {
  proved require every number: Size { @followers.followed(number) != slot }

  @unindex(slot)
  @slots[slot] = none
  @free.push(slot)
}

// Takes the trail off a name that its file is leaving, if it has one.
fn Trails.lift(edit self, place: Place) -> Size? { take_at(edit @named, place) }

fn Trails.begin_wait(edit self, slot: Size, take wait: Wait) {
  spot = wait.spot
  @trail(slot).waits.push(wait)
  @waiting.put(spot, slot)
}

// Takes the wait off a name that a file has arrived at, if it has one. Most have none, so this is
// inline to spare them the call.
inline fn Trails.take_waiter(edit self, place: Place) -> Waiter? {
  slot = try take_at(edit @waiting, place)
  edit trail = @trail(slot)
  Waiter { slot, kind: trail.kind, wait: trail.take_wait(place) }
}

// Hands the waiter's trail over if the arrival is its save. `arriving` is the arrival's own trail.
fn Trails.end_wait(edit self, waiter: Waiter, arriving: Size?, arrival: Arrival, is_save: Bool) {
  slot = waiter.slot
  if not is_save { return @end_loan(slot) }

  // A backup that's still there may yet return for its followers.
  backup = @trail(slot).spot
  if waiter.wait.stay is some(stay) and @named.get(backup) == slot {
    @stays[backup][stay].group = @followers.enclose(slot)
  }

  @hand_over(slot, arriving, arrival)
}

// Ends a trail's waits, apart from its first few.
fn Trails.drop_waits(edit self, slot: Size, spared: Size) {
  claim @follows_as(old self)

  while @trail(slot).waits.size > spared {
    @waiting.swap_remove(@trail(slot).waits[@trail(slot).waits.size - 1].spot)
    _ = @trail(slot).waits.pop()
  }
}

// Moves a lifted trail along with its file. It goes on waiting for the stays that the file kept.
fn Trails.carry(edit self, slot: Size, move: Move) {
  proved require @is_lifted(slot)
  claim every other: Size {
    if other != slot and (old self).is_lifted(other) { @is_lifted(other) }
  }

  (place, kept) = (move.target(), move.kept)
  @drop_waits(slot, @trail(slot).waits.count(wait => wait.stay is some(stay) and stay < kept))
  former = replace(edit @trail(slot).spot, spot_of(place))
  if move.makes_way {
    home = move.stays[..kept].first()?.home
    @begin_wait(slot, Wait { spot: former, stay: kept, home })
  }

  @set_former(slot, former, move.makes_way)
  @named.put(spot_of(place), slot)
}

// Passes a saved part's trail to the file that was swapped in. `arriving` is that file's own trail,
// if it has one, which has been carried to its new name and is merged into the part's.
fn Trails.hand_over(edit self, saved: Size, arriving: Size?, arrival: Arrival) {
  borrower = @recall_loan(saved)
  former = if arriving is some(slot) { @trail(slot).former } else { none }
  @restart(saved, arrival, former)
  if arriving is some(slot) {
    // Followers that were lent to the arriving file made its move with it, so they aren't guests.
    @followers.merge(slot, saved, makes_guests: borrower != arriving)
    @discard(slot)
  }

  if borrower is some(slot) and borrower != arriving { @prune(slot) }
  @prune(saved)
}

// Starts a trail afresh on another file, with the followers that it has and no waits.
fn Trails.restart(edit self, slot: Size, arrival: Arrival, take former: Spot?) {
  Arrival { file, kind, place } = arrival
  @unindex(slot)
  @slots[slot] = Trail { file, kind, spot: spot_of(place) }
  @set_former(slot, former)
  @named.put(spot_of(place), slot)
}

// A guest is a follower whose part never had the trail's former name, so guests end with that name.
fn Trails.set_former(edit self, slot: Size, take former: Spot?, made_way: Bool = false) {
  @followers.end_guests(slot)
  edit trail = @trail(slot)
  trail.former = former
  trail.made_way = made_way
}

fn Trails.unindex(edit self, slot: Size) {
  claim every spot: Spot { @waiting.get(spot) != slot and @named.get(spot) != slot }

  @drop_waits(slot, 0)
  spot = @trail(slot).spot
  if @named.get(spot) == slot { @named.swap_remove(spot) }
}

fn Trails.trail(self, slot: Size) -> edit Trail { @slots[slot] else panic("the slot is in use") }

fn take_at<T>(edit index: Map<Spot, T>, place: Place) -> T? {
  if index.is_empty() { none } else { index.swap_remove(spot_of(place)) }
}
