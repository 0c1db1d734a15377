// The volumes that one descends from, and so which bookmarks it knows.
//
// A volume stays in use after an image is taken, and its later bookmarks can have the same ids and
// trail numbers as earlier ones, or as those of an opening. So each bookmark also says how many
// images had been taken of its volume, and an opening knows those that came before its own image.

// This fits in a varint of eight bytes, which is all that a stored bookmark has room for.
pub type ImageCount = Int where 0 <= it < 1 << 56

// `ancestors` has each one's serial number, and how many images it had before the one that led
// here.
pub type Lineage {
  pub readonly serial: u64,
  pub readonly images_taken: ImageCount = 0,
  ancestors: Map<u64, ImageCount> = Map(),
}

// The ancestors of any volume that's opened from an image.
pub data LineageImage { ancestors: Map<u64, ImageCount> }

pub fn Lineage.new(serial: u64) -> Lineage { Lineage { serial } }

// Whether a bookmark was made on this volume, or on the way to it.
pub fn Lineage.knows(self, serial: u64, images_taken: ImageCount) -> Bool {
  serial == @serial or (@ancestors.get(serial) is some(last) and images_taken <= last)
}

// Counts one more image, so that the bookmarks that follow aren't known to it.
pub fn Lineage.take_image(edit self) -> LineageImage {
  var ancestors = @ancestors
  ancestors[@serial] = @images_taken
  @images_taken += 1
  LineageImage { ancestors }
}

// Returns none if the serial number is an ancestor's.
pub fn Lineage.open(take image: LineageImage, serial: u64) -> Lineage? {
  if image.ancestors.has(serial) { none } else { Lineage { serial, ancestors: image.ancestors } }
}
