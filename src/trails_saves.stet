// What counts as a save. Nothing here changes the trails, and a move is judged before its file's
// trail has left the old name. These are the five saves in README.md:
//
// 1. A file is renamed over the old one, in `judge_replacing`.
// 2. The old file is exchanged with one that has a scratch name, in `judge_exchange`.
// 3. The old file is removed or set aside, and the next to have its name comes from a scratch name,
//    in `is_saved_from_scratch`.
// 4. The old file is set aside, and the next is created there, in `is_saved_by_new_file`.
// 5. The old file is set aside, and the next is a draft from the same folder, in `judge_filling`.
part of trails

// Whether a rename clears its old name as an editor does, so that a save may come there. A move
// between hidden libraries gains no signs, so it sets its file aside without making way.
fn Move.is_making_way(self, path_shift: Shift) -> Bool {
  path_shift == :more_signs and not @is_return
}

// What a renamed file is to the one that it replaces, if any.
type Replacing =
  | save                // If the old file was set aside, this one takes over its stays.
  | save_by_known_file  // It has a past of its own, so it can't come back as the old file.
  | next_backup         // Backups of unrelated files can share a name, so this one isn't a save.

fn Trails.judge_replacing(self, tree: Tree, move: Move) -> Replacing {
  home = @home_at(move.target()) else {
    // What's there isn't set aside, so its folders are ordinary ones for it, and only its name can
    // make it a backup.
    return if move.begins_stay() and move.name_gains_signs() { :next_backup } else { :save }
  }

  if @is_next_backup(tree, move, home) { return :next_backup }
  if move.was_set_aside() or move.slot is not none { :save_by_known_file } else { :save }
}

fn Move.name_gains_signs(self) -> Bool {
  scratch.path_shift(@source.name, @target().name) == :more_signs
}

// Whether a move over a set-aside file, which came from this home, is only another backup.
fn Trails.is_next_backup(self, tree: Tree, move: Move, home: Home) -> Bool {
  // Two parts can be trashed under one name, and the second may lose signs on the way, as it does
  // from /oboe.tmp. A part's own backup is no second part, so it can still be restored over it.
  if @is_set_aside_part(move) and not @is_backup_of_target(move) { return true }

  // A file that comes back has an ordinary name again, even if that's a scratch name for the other.
  if move.is_return { return false }

  match home.shift(tree, move.source, move.target()) {
    :more_signs => true
    :level => move.begins_stay()
    :fewer_signs => false
  }
}

// Which of two exchanged files is an editor's new version of the other.
type Exchanging = one_is_save | other_is_save | no_save

fn Trails.judge_exchange(self, tree: Tree, one: Move, other: Move) -> Exchanging {
  match (one.looks_like_backup(tree), other.looks_like_backup(tree)) {
    (false, true) if @may_be_new_version(one, other) => :one_is_save
    (true, false) if @may_be_new_version(other, one) => :other_is_save

    // Parts in two hidden libraries each look like the other's backup, so only a bookmark tells.
    (true, true) if @is_fresh(one) => :one_is_save
    (true, true) if @is_fresh(other) => :other_is_save
    else => :no_save
  }
}

// A file that was set aside isn't an editor's, and one set-aside part isn't another's save.
fn Trails.may_be_new_version(self, move: Move, backup: Move) -> Bool {
  not move.was_set_aside() and not (backup.was_set_aside() and @is_set_aside_part(move))
}

// Whether nothing shows that a moving file is a part.
fn Trails.is_fresh(self, move: Move) -> Bool {
  not move.was_set_aside() and not @is_bookmarked(move)
}

// Whether a move sets its file aside and gains signs, as seen from where that first came from. By
// `path_shift`, a hidden library's sign would cancel that of the editor's scratch folder.
fn Move.looks_like_backup(self, tree: Tree) -> Bool {
  @begins_stay() and @stays[0].home.shift(tree, @source, @target()) == :more_signs
}

// What a renamed file is to the part that waits at its new name.
type Filling =
  | save
  | draft  // It's a save too, and counts as created there, so it keeps no stays.
  | no_save

fn Trails.judge_filling(self, tree: Tree, move: Move, waiter: Waiter) -> Filling {
  // The part itself has come back.
  if move.slot == waiter.slot { return :no_save }
  if waiter.is_saved_by_new_file(move.arrival) and @is_draft(move) { return :draft }

  // A file that was set aside isn't an editor's new version. Nor is a part that's being set aside
  // under a name that another had while it was.
  if move.was_set_aside() { return :no_save }
  if waiter.wait.home is not none and @is_set_aside_part(move) { return :no_save }

  if waiter.is_saved_from_scratch(tree, move.source, move.arrival) { :save } else { :no_save }
}

// A file that's made where one was merely removed isn't a save, since nothing ties the two.
fn Waiter.is_saved_by_new_file(self, arrival: Arrival) -> Bool {
  arrival.kind == @kind and @wait.stay is not none
}

// Whether a file that's renamed or linked from `source` comes from a scratch name.
fn Waiter.is_saved_from_scratch(self, tree: Tree, source: Place, arrival: Arrival) -> Bool {
  place = arrival.place
  arrival.kind == @kind
    and (@wait.home else Home.of(tree, place)).shift(tree, source, place) == :fewer_signs
}

// An editor may give any name to the new file that it writes beside a part.
fn Trails.is_draft(self, move: Move) -> Bool {
  move.source.folder == move.target().folder and not @is_bookmarked(move)
}

// Whether a bookmarked file is set aside once it has moved, whether or not it was before.
fn Trails.is_set_aside_part(self, move: Move) -> Bool {
  not move.stays.is_empty() and @is_bookmarked(move)
}

// Whether any bookmark follows a moving file, or would if it came back. Having a trail or a group
// doesn't show that, since an earlier backup may have taken back all of their followers.
fn Trails.is_bookmarked(self, move: Move) -> Bool {
  (move.slot is some(slot) and @followers.is_followed(slot))
    or move.stays.any(stay => stay.group is some(group) and @followers.has_members(group))
}

// Whether a moving file would take back every bookmark that follows its target, if it came back.
fn Trails.is_backup_of_target(self, move: Move) -> Bool {
  slot = @named.get(spot_of(move.target())) else return false
  move.stays.any(stay => stay.group is some(group) and @followers.has_all(group, slot))
}
