// Weighs a bookmark's clues against each other. Only identity is certain, and the rest are guesses.
import ./bookmark { Bookmark, old_place }
import ./identities { FileId }
import ./tree { Place, Tree }

pub type Resolution = original(Original) | guess(Guess) | missing

// The very file that was bookmarked, at one of its current paths.
pub data Original { file: FileId, path: Text }

// Another file, which may be the one that's wanted.
pub data Guess { file: FileId, path: Text, clue: Clue }

// What a guess rests on, from the strongest clue to the weakest.
pub table Clue | explanation: Str {
  old_folder   | "it has the bookmarked name, in the bookmarked folder"
  old_path     | "it has the bookmarked path"
}

Clue is Shown {
  fn text(self) -> Text { @explanation }
}

pub fn resolve(bookmark: Bookmark, serial: u64, tree: Tree) -> Resolution {
  // Another volume gives the same ids to other files, so only the path means anything there.
  if bookmark.serial == serial {
    if tree.has(bookmark.file) { return :original(original(bookmark, tree)) }
    if guess_at(old_place(bookmark), :old_folder, bookmark, tree) is some(guess) {
      return :guess(guess)
    }
  }

  // Each refusal of `locate` means that nothing has this path.
  place = tree.locate(bookmark.path) catch _ { return :missing }
  :guess(guess_at(place, :old_path, bookmark, tree) else return :missing)
}

fn original(bookmark: Bookmark, tree: Tree) -> Original {
  Original { file: bookmark.file, path: tree.path_near(bookmark.file, old_place(bookmark)) }
}

// A folder is never offered for a file, nor a file for a folder.
fn guess_at(place: Place, clue: Clue, bookmark: Bookmark, tree: Tree) -> Guess? {
  file = try tree.occupant(place)
  if tree.kind(file) != bookmark.kind { return none }
  Guess { file, path: tree.path_of(place), clue }
}
