// A concert folder holds a bookmark for each of its parts, and keeps finding them while the
// librarians reorganize the library around it.
import bookmarks { Bookmark, Volume }

const instruments: List<Text> = ["flute", "horn", "oboe", "tuba", "viola"]

fn main() {
  var volume = Volume.new(Random.bytes(8).load_le64(0))
  for folder in ["/Scans", "/Brahms", "/Concert"] { volume.create_folder(folder) }
  for instrument in instruments {
    volume.create_file("/Scans/{instrument}.pdf", "the {instrument} part")
    mark = volume.bookmark("/Scans/{instrument}.pdf")
    volume.create_file("/Concert/{instrument}", mark.to_bytes())
  }

  // The flute part is filed away, and a stranger takes its old path.
  volume.rename("/Scans/flute.pdf", "/Brahms/flute 1.pdf")
  volume.create_file("/Scans/flute.pdf", "a Sousa march")

  // The horn part is saved by an editor that keeps a backup.
  volume.rename("/Scans/horn.pdf", "/Scans/horn.pdf~")
  volume.create_file("/Scans/horn.pdf", "the horn part, transposed")

  // The oboe part is moved, saved by swapping in a new file, and then renamed.
  volume.rename("/Scans/oboe.pdf", "/Brahms/oboe.pdf")
  volume.create_file("/Brahms/oboe.tmp", "the oboe part, with cues")
  volume.rename("/Brahms/oboe.tmp", "/Brahms/oboe.pdf")
  volume.rename("/Brahms/oboe.pdf", "/Brahms/oboe 1.pdf")

  // The tuba part is thrown out, and a harp part gets its record number.
  volume.remove("/Scans/tuba.pdf")
  volume.create_file("/Scans/harp.pdf", "the harp part")

  // The viola part is thrown out and scanned again.
  volume.remove("/Scans/viola.pdf")
  volume.create_file("/Scans/viola.pdf", "a cleaner scan")

  volume.rename("/Scans", "/Unsorted")
  print_concert(volume, "/Concert")
}

fn print_concert(volume: Volume, concert: Str) {
  for name in volume.list(volume.lookup(concert) else fail bookmarks.Refusal.not_found) {
    stored = volume.lookup("{concert}/{name}") else panic("it was just listed")
    match volume.resolve(Bookmark.from_bytes(volume.read(stored))) {
      :original(found) => {
        Console.print("{name}: {found.path}")
        if found.newer is some(newer) { Console.print("  but {newer.path} seems to be newer") }
      }
      :guess(guess) => Console.print("{name}: perhaps {guess.path}, since {guess.clue}")
      :missing => Console.print("{name}: missing")
    }
  }
}
