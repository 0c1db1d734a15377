// The clues that a bookmark holds.
import ./identities { FileId }
import ./trails { Trails }
import ./tree { Kind, Place, Refusal, Tree }

// What was true of a file when it was bookmarked. `serial` is its volume's, and `trail` is the
// number under which that volume follows the name.
pub type Bookmark {
  pub readonly serial: u64,
  pub readonly file: FileId,
  pub readonly kind: Kind,
  pub readonly folder: FileId,
  pub readonly trail: Size,
  pub readonly path: Text,
}

pub Bookmark is Equal

pub fn issue(serial: u64, tree: Tree, edit trails: Trails, place: Place) -> Bookmark fails Refusal {
  file = tree.occupant(place) else fail :not_found
  kind = tree.kind(file) else panic("a named file exists")
  trail = trails.follow(file, kind, place)
  Bookmark { serial, file, kind, folder: place.folder, trail, path: tree.path_of(place) }
}

// The bookmarked name in the bookmarked folder, wherever that folder is now.
pub fn old_place(bookmark: Bookmark) -> Place {
  Place { folder: bookmark.folder, name: bookmark.path.cut_last('/').1 else bookmark.path }
}
