// Tells an editor's moves from a librarian's. Both rename one file away and another into its place,
// but an editor does it by way of a temporary or a backup name.

// Whether a move goes toward such a name, comes back from one, or does neither.
pub type Shift = aside | back | level

const scratch_extensions: List<Text> = [
  "backup", "bak", "new", "old", "orig", "part", "temp", "tmp",
]

// Marks are counted, so that those which both paths have, such as a hidden folder's, cancel out.
pub fn shift(source: Str, target: Str) -> Shift {
  gained = scratch_marks(target) - scratch_marks(source)
  if gained > 0 { :aside } else if gained < 0 { :back } else { :level }
}

fn scratch_marks(path: Str) -> Int {
  var marks = 0
  for name in path.split('/') {
    marks += Int(name.starts_with(".")) + Int(name.starts_with("~")) + Int(name.ends_with("~"))
    if name.cut_last('.').1 is some(extension) {
      marks += Int(scratch_extensions.any(known => extension.equals_no_case_ascii(known)))
    }
  }

  marks
}
