// Opens a large image that no volume wrote, in the built program, and fails if that's slow.
import bookmarks { Volume }
import bytes
import codec
import crc

// How a list of one wait starts: its count, and the names of a wait's three fields.
const one_wait = "a103461078d51bd8"

// A part with a long name is made to wait for a save at many more names.
fn forged_image(name_size: Int, added: Int) -> List<u8> {
  var volume = Volume.new(1)
  volume.create_file("/a", "")
  _ = volume.bookmark("/a")
  volume.rename("/a", "/{"x".repeat(name_size)}.bak")
  image = volume.take_image()

  // The wait has no home, and then has its name, its folder and its stay.
  start = image.find_bytes(hex(one_wait + "e082df30b36c4161")) else panic("the format has changed")
  (before_name, after_name) = (image[start + 8..start + 14], image[start + 16..start + 24])

  // 0xba starts a list of records whose count takes three bytes.
  var forged = concat([image[..start], [0xba], u32(added + 1).le_bytes()[..3]])
  forged.extend(image[start + 1..start + 24])
  for number in 0..added {
    forged.extend(concat([before_name, bytes.encode("w{number}"), after_name]))
  }

  forged.extend(image[start + 24..image.size - 4])
  forged.put_le32(crc.crc32c(0, forged))
  forged
}

fn hex(digits: Str) -> List<u8> { codec.from_hex(digits) else panic("these are hex digits") }

fn main() {
  image = forged_image(4_000_000, 400_000)
  start = Clock.monotonic()

  // A refusal here would most likely mean that the forgery no longer fits the format.
  _ = Volume.open(image, 2)
  elapsed = Clock.monotonic() - start
  Console.print("{image.size.with_commas()} bytes were opened in {elapsed}")
  if elapsed > 2s { panic("opening was too slow") }
}
