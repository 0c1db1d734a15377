import bookmarks { Volume }

// A volume with two parts in /Parts, and an empty /Archive.
pub fn library(serial: u64 = 1) -> Volume {
  var volume = Volume.new(serial)
  volume.create_folder("/Parts")
  volume.create_folder("/Archive")
  volume.create_file("/Parts/flute.pdf", "flute")
  volume.create_file("/Parts/oboe.pdf", "oboe")
  volume
}
