// Tells an editor's moves from a librarian's. Both rename one file away and another into its place,
// but an editor does it by way of a temporary or a backup name.
import bytes { Bytes }
import ./identities { FileId }
import ./tree { Place, Tree, root }

// Whether a move goes toward such a name, comes back from one, or does neither.
pub type Shift = aside | back | level

const scratch_extensions: List<Text> = [
  "backup", "bak", "new", "old", "orig", "part", "temp", "tmp",
]

// Judges a move by the marks of the two names, and only then by those of their folders. Otherwise a
// hidden library's mark would cancel that of a temporary name outside it.
pub fn shift(source: Str, target: Str) -> Shift { compare(path_marks(source), path_marks(target)) }

// A name's marks, and then those of its folders.
type Marks = (Int, Int)

fn compare(source: Marks, target: Marks) -> Shift {
  if source < target { :aside } else if target < source { :back } else { :level }
}

// Where a file was before it was set aside: the folders that it was in, and its name's marks. The
// folders are kept by identity, since they may be renamed or removed while the file is away.
pub type Home { folders: Set<FileId>, marks: Int }

pub Home is Bytes

pub fn Home.of(tree: Tree, place: Place) -> Home {
  var folders = Set.of([place.folder]), step = place
  while tree.place_above(step) is some(above) {
    folders.add(above.folder)
    step = above
  }

  Home { folders, marks: name_marks(place.name) }
}

// Every real home has the root, which is where a walk up from any other place stops.
pub fn Home.has_root(self) -> Bool { @folders.has(root) }

// Whether a name is an ordinary one for a file from here, wherever its folder may move.
pub fn Home.includes(self, place: Place) -> Bool {
  @folders.has(place.folder) and name_marks(place.name) <= @marks
}

// Whether a name is an ordinary one for a file from here. The folders that it was already in, such
// as a hidden library, don't make it a scratch name.
pub fn Home.is_ordinary(self, tree: Tree, place: Place) -> Bool {
  (name, folders) = @place_marks(tree, place)
  name <= @marks and folders == 0
}

// Judges a move as `shift` does, but leaves out the marks of the folders that the file was in.
pub fn Home.shift(self, tree: Tree, source: Place, target: Place) -> Shift {
  compare(@place_marks(tree, source), @place_marks(tree, target))
}

fn Home.place_marks(self, tree: Tree, place: Place) -> Marks {
  var folders = 0, step = place
  while not @folders.has(step.folder) {
    step = tree.place_above(step) else panic("every file was in the root")
    folders += name_marks(step.name)
  }

  (name_marks(place.name), folders)
}

fn path_marks(path: Str) -> Marks {
  var last = 0, folders = 0
  for name in path.split('/') {
    if name.is_empty() { continue }
    folders += last
    last = name_marks(name)
  }

  (last, folders)
}

fn name_marks(name: Str) -> Int {
  marks = Int(name.starts_with(".")) + Int(name.starts_with("~")) + Int(name.ends_with("~"))
  extension = name.cut_last('.').1 else return marks
  marks + Int(scratch_extensions.any(known => extension.equals_no_case_ascii(known)))
}
