// Tells an editor's moves from a librarian's. Both rename one file away and another into its place,
// but an editor does it by way of a temporary or a backup name.
import ./identities { FileId }
import ./tree { Place, Tree }

// Whether a move goes toward such a name, comes back from one, or does neither.
pub type Shift = aside | back | level

const scratch_extensions: List<Text> = [
  "backup", "bak", "new", "old", "orig", "part", "temp", "tmp",
]

// Marks are counted, so that those which both paths have, such as a hidden folder's, cancel out.
pub fn shift(source: Str, target: Str) -> Shift {
  gained = scratch_marks(target) - scratch_marks(source)
  if gained > 0 { :aside } else if gained < 0 { :back } else { :level }
}

// Where a file was before it was set aside: the folders that it was in, and its name's marks. The
// folders are kept by identity, since they may be renamed or removed while the file is away.
pub type Home { folders: Set<FileId>, marks: Int }

pub fn Home.of(tree: Tree, place: Place) -> Home {
  var folders = Set.of([place.folder]), step = place
  while tree.place_above(step) is some(above) {
    folders.add(above.folder)
    step = above
  }

  Home { folders, marks: name_marks(place.name) }
}

// Whether a name is an ordinary one for a file from here. The folders that it was already in, such
// as a hidden library, don't make it a scratch name.
pub fn Home.is_ordinary(self, tree: Tree, place: Place) -> Bool {
  if name_marks(place.name) > @marks { return false }
  var step = place
  while not @folders.has(step.folder) {
    step = tree.place_above(step) else panic("every file was in the root")
    if name_marks(step.name) > 0 { return false }
  }

  true
}

fn scratch_marks(path: Str) -> Int {
  var marks = 0
  for name in path.split('/') { marks += name_marks(name) }
  marks
}

fn name_marks(name: Str) -> Int {
  marks = Int(name.starts_with(".")) + Int(name.starts_with("~")) + Int(name.ends_with("~"))
  extension = name.cut_last('.').1 else return marks
  marks + Int(scratch_extensions.any(known => extension.equals_no_case_ascii(known)))
}
