// The images whose opening test/open_work.sh counts the work of.
import bookmarks { Volume }
import /src/image { Image }
import /src/trails { add_waits_and_stays }

// Everything that an image can have more of, or longer, grows with `count`, and most of it belongs
// to one part. So work that goes by the product of any two such things goes by the square of count.
fn swollen(count: Int) -> List<u8> {
  var volume = Volume.new(1)
  long = "x".repeat(100 * count)
  volume.create_folder("/a")
  for _ in 0..count {
    volume.create_folder("/b")
    volume.rename("/a", "/b/a")
    volume.rename("/b", "/a")
  }

  // The part is set aside from deep in those folders, and has a long name before and after.
  part = "{"/a".repeat(count)}/{long}"
  volume.create_file(part, long)
  _ = volume.bookmark(part)
  volume.rename(part, "/{long}.bak")

  // It has many links, and there are many loans, nested groups, guests and forgotten numbers.
  volume.link("/{long}.bak", "/link")
  volume.create_file("/scan", "")
  for number in 0..count {
    for name in ["{number}.link", "{number}.lent"] { volume.link("/link", "/{name}") }
    _ = volume.bookmark("/{number}.lent")
    volume.remove("/{number}.lent")
    _ = volume.bookmark("/scan")
    volume.rename("/scan", "/{number}.bak")
    volume.create_file("/scan", "")
    for name in ["{number}.hired", "{number}.pdf", "rescan"] {
      volume.create_file("/{name}", "")
      _ = volume.bookmark("/{name}")
    }

    volume.rename("/rescan", "/{number}.pdf")
  }

  for number in 0..count { volume.remove("/{number}.hired") }
  volume.sweep()

  var image = Image.from_bytes(volume.take_image())
  for number in 0..count { image.lineage.ancestors[u64(3 + number)] = 0 }
  add_waits_and_stays(edit image.trails, count)
  image.to_bytes()
}

fn open_times(stored: [u8], times: Int) -> Bool {
  for _ in 0..times { _ = Volume.open(stored, 2) }
  true
}

test "a swollen image passes every check, so opening it does all of the work" {
  expect open_times(swollen(10), 1)
}
