// Weighs a bookmark's clues against each other. Only identity is certain, and the rest are guesses.
import ./bookmark { Bookmark, old_place }
import ./identities { FileId }
import ./lineage { Lineage }
import ./trails { Trail, Trails }
import ./tree { Place, Tree }

pub type Resolution = original(Original) | guess(Guess) | missing

// The very file that was bookmarked, at one of its current paths. If a save left it behind, as a
// backup or under another hard link, `newer` is the file that seems to be the saved version.
pub data Original { file: FileId, path: Text, newer: Guess? = none }

// Another file, which may be the one that's wanted.
pub data Guess { file: FileId, path: Text, clue: Clue }

// What a guess rests on, from the strongest clue to the weakest.
pub table Clue | explanation: Str {
  swapped_in   | "it was swapped in for the original, as editors do when they save"
  last_name    | "it has a name that the original had lately"
  old_folder   | "it has the bookmarked name, in the bookmarked folder"
  old_path     | "it has the bookmarked path"
}

Clue is Shown {
  fn text(self) -> Text { @explanation }
}

// The file that an answer offers as swapped in, whether or not the original survives.
pub spec fn saved_version(answer: Resolution) -> FileId? {
  match answer {
    :original(found) => found.newer?.file
    :guess(guess) if guess.clue == :swapped_in => guess.file
    else => none
  }
}

pub fn resolve(bookmark: Bookmark, lineage: Lineage, tree: Tree, trails: Trails) -> Resolution {
  is_here = tree.origin(bookmark.file) == bookmark.origin

  // An unknown bookmark's trail number and folder id may have been given out again on this volume.
  if lineage.knows(bookmark.serial, bookmark.images_taken) {
    if is_here { return :original(original(bookmark, tree, trails)) }
    if guess_by_ids(bookmark, tree, trails) is some(guess) { return :guess(guess) }
  } else if is_here {
    return :original(Original { file: bookmark.file, path: inherited_path(bookmark, tree) })
  }

  // Each refusal of `locate` means that nothing has this path.
  place = tree.locate(bookmark.path) catch _ { return :missing }
  :guess(guess_at(place, :old_path, bookmark, tree) else return :missing)
}

fn original(bookmark: Bookmark, tree: Tree, trails: Trails) -> Original {
  proved require tree.has(bookmark.file)

  file = bookmark.file
  trail = trails.get(bookmark.trail)
    else return Original { file, path: tree.path_near(file, old_place(bookmark)) }

  path = tree.path_near(file, trail.place())
  Original { file, path, newer: successor(bookmark, tree, trail) }
}

// A path of an unknown bookmark's file, which is the bookmarked one if that still leads to it.
fn inherited_path(bookmark: Bookmark, tree: Tree) -> Text {
  proved require tree.has(bookmark.file)

  place = tree.locate(bookmark.path) catch _ { old_place(bookmark) }
  is_there = tree.occupant(place) == bookmark.file
  tree.path_near(bookmark.file, if is_there { place } else { old_place(bookmark) })
}

fn guess_by_ids(bookmark: Bookmark, tree: Tree, trails: Trails) -> Guess? {
  if trails.get(bookmark.trail) is some(trail) {
    if successor(bookmark, tree, trail) is some(guess) { return guess }
    for place in trail.last_places(trails.is_guest(bookmark.trail)) {
      if guess_at(place, :last_name, bookmark, tree) is some(guess) { return guess }
    }
  }

  guess_at(old_place(bookmark), :old_folder, bookmark, tree)
}

fn successor(bookmark: Bookmark, tree: Tree, trail: Trail) -> Guess? {
  if trail.file == bookmark.file or tree.kind(trail.file) != bookmark.kind { return none }
  Guess { file: trail.file, path: tree.path_near(trail.file, trail.place()), clue: :swapped_in }
}

// A folder is never offered for a file, nor a file for a folder.
fn guess_at(place: Place, clue: Clue, bookmark: Bookmark, tree: Tree) -> Guess? {
  file = try tree.occupant(place)
  if tree.kind(file) != bookmark.kind { return none }
  Guess { file, path: tree.path_of(place), clue }
}
