// Tells an editor's moves from a librarian's. Both rename one file away and another into its place,
// but an editor does it by way of a scratch name, which shows signs of being temporary or a backup.
//
// A hidden folder may be a scratch folder or a library, so there are three ways to weigh a move:
// - `Home.is_ordinary` says whether it sets its file aside, or brings it back.
// - `path_shift` says whether it also makes way for a save, at the name that it leaves.
// - `Home.shift` says how it looks to a part whose name it takes.
import bytes { Bytes }
import ./identities { FileId }
import ./tree { Place, Tree, root }

// How the name that a move takes compares with the one that it leaves.
pub type Shift = more_signs | fewer_signs | level

const scratch_extensions: List<Text> = [
  "backup", "bak", "new", "old", "orig", "part", "temp", "tmp",
]

// Compares two whole paths, so the signs of the folders that the file leaves count too. By its own
// `Home.shift`, any move between hidden libraries would gain signs, and look like making a backup.
pub fn path_shift(source: Str, target: Str) -> Shift {
  compare(path_signs(source), path_signs(target))
}

// A name's signs, and then those of its folders, which only break a tie. Otherwise a hidden
// library's sign would cancel that of a temporary name outside it.
type Signs = (Int, Int)

fn compare(source: Signs, target: Signs) -> Shift {
  if source < target { :more_signs } else if target < source { :fewer_signs } else { :level }
}

// Where a file was before it was set aside: the folders that it was in, and its name's signs. The
// folders are kept by identity, since they may be renamed or removed while the file is away.
pub type Home { folders: Set<FileId>, signs: Int }

// An image stores its fields' names, so this one keeps the name that it had first.
pub Home is Bytes { signs as "marks" }

pub fn Home.of(tree: Tree, place: Place) -> Home {
  var folders = Set.of([place.folder]), step = place
  while tree.place_above(step) is some(above) {
    folders.add(above.folder)
    step = above
  }

  Home { folders, signs: name_signs(place.name) }
}

// Every real home has the root, which is where a walk up from any other place stops.
pub fn Home.has_root(self) -> Bool { @folders.has(root) }

// Whether a name is an ordinary one for a file from here, wherever its folder may move.
pub fn Home.includes(self, place: Place) -> Bool {
  @folders.has(place.folder) and name_signs(place.name) <= @signs
}

// Whether a name is an ordinary one for a file from here. The folders that it was already in, such
// as a hidden library, don't make it a scratch name.
pub fn Home.is_ordinary(self, tree: Tree, place: Place) -> Bool {
  (name, folders) = @place_signs(tree, place)
  name <= @signs and folders == 0
}

// Compares two names, but leaves out the signs of this home's folders. So for a part in /.library,
// a file from /.TemporaryItems comes from a scratch name, though `path_shift` calls that level.
pub fn Home.shift(self, tree: Tree, source: Place, target: Place) -> Shift {
  compare(@place_signs(tree, source), @place_signs(tree, target))
}

fn Home.place_signs(self, tree: Tree, place: Place) -> Signs {
  var folders = 0, step = place
  while not @folders.has(step.folder) {
    step = tree.place_above(step) else panic("every file was in the root")
    folders += name_signs(step.name)
  }

  (name_signs(place.name), folders)
}

fn path_signs(path: Str) -> Signs {
  var last = 0, folders = 0
  for name in path.split('/') {
    if name.is_empty() { continue }
    folders += last
    last = name_signs(name)
  }

  (last, folders)
}

fn name_signs(name: Str) -> Int {
  signs = Int(name.starts_with(".")) + Int(name.starts_with("~")) + Int(name.ends_with("~"))
  extension = name.cut_last('.').1 else return signs
  signs + Int(scratch_extensions.any(known => extension.equals_no_case_ascii(known)))
}
