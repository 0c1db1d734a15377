// Checks and times large volumes, and the shapes that would show a hidden scan or recursion. With
// a scan in any one call, it would take hours and not seconds.
import bookmarks { Bookmark, FileId, Volume }

fn main() {
  for works in [10, 10_000] { large_library(works) }
  for is_swept in [false, true] { set_aside_scans(200_000, is_swept) }
  kept_backups(200_000)
  joined_parts(200_000)
  many_names(200_000)
  thrown_out_links(200_000)
  deep_folders(200_000)
  for count in [1, 5_000] { many_openings(count) }
}

const parts_per_work = 100

// A stride with no factor in common with the count visits every part, and defeats the cache.
fn scattered(step: Int, count: Int) -> Int { step * 7919 % count }

fn part_path(top: Str, number: Int) -> Text {
  work = number / parts_per_work
  "/{top}/composer {work % 10}/work {work}/part {number % parts_per_work}.pdf"
}

fn large_library(works: Int) {
  count = works * parts_per_work
  Console.print("A library of {count.with_commas()} parts")
  var volume = Volume.new(1), files = List<FileId>(), marks = List<Bookmark>()
  volume.create_folder("/Parts")
  for composer in 0..10 { volume.create_folder("/Parts/composer {composer}") }
  for work in 0..works {
    volume.create_folder("/Parts/composer {work % 10}/work {work}")
  }

  paths = List.filled_by(count, step => part_path("Parts", scattered(step, count)))
  timed("create", count, step => files.push(volume.create_file(paths[step], "scan")))
  timed("lookup", count, step => check(volume.lookup(paths[step]) == files[step]))
  timed("bookmark", count, step => marks.push(volume.bookmark(paths[step])))
  timed("to and from bytes", count, step => {
    check(Bookmark.from_bytes(marks[step].to_bytes()) == marks[step])
  })

  volume.rename("/Parts", "/Library")
  moved = List.filled_by(count, step => part_path("Library", scattered(step, count)))
  timed("reverse lookup", count, step => {
    at = scattered(step, count)
    check(volume.paths(files[at]) == [moved[at]])
  })

  timed("resolve an original", count, step => {
    check(volume.resolve(marks[step]) is :original(found) and found.path == moved[step])
  })

  timed("save by renaming", count, step => {
    volume.create_file("/scan.tmp", "rescan")
    volume.rename("/scan.tmp", moved[step])
  })

  timed("resolve after a save", count, step => {
    check(
      volume.resolve(marks[step]) is :guess(guess)
        and guess.clue == :swapped_in
        and guess.path == moved[step]
    )
  })

  timed("save with a backup", count, step => {
    volume.rename(moved[step], "/scan.bak")
    volume.create_file(moved[step], "rescan")
    volume.remove("/scan.bak")
  })

  drafts = moved.map(path => "{path.cut_last('/').0}/sedX41k")
  timed("save from a random name", count, step => {
    volume.create_file(drafts[step], "rescan")
    volume.rename(moved[step], "/scan.bak")
    volume.rename(drafts[step], moved[step])
    volume.remove("/scan.bak")
  })

  timed("save by exchange", count, step => {
    volume.create_file("/scan.tmp", "rescan")
    volume.exchange("/scan.tmp", moved[step])
    volume.remove("/scan.tmp")
  })

  timed_reopening(edit volume)
  for mark in marks {
    check(volume.resolve(mark) is :guess(guess) and guess.clue == :swapped_in)
  }

  volume.remove_all("/Library")
  timed("resolve a lost part", count, step => check(volume.resolve(marks[step]) is :missing))
  timed_sweep(edit volume)
  timed_reopening(edit volume)
  for mark in marks { check(volume.resolve(mark) is :missing) }
}

// Each scan looks like a save of the one before, until they're filed.
fn set_aside_scans(count: Int, is_swept: Bool) {
  Console.print("{count.with_commas()} scans that all had one name")
  var volume = Volume.new(4), marks = List<Bookmark>()
  for folder in ["/~Sorting", "/Parts"] { volume.create_folder(folder) }
  timed("scan and set aside", count, step => {
    volume.create_file("/scan.pdf", "scan")
    marks.push(volume.bookmark("/scan.pdf"))
    volume.rename("/scan.pdf", "/~Sorting/{step}.pdf")
  })

  last = volume.create_file("/scan.pdf", "scan")
  timed("resolve a scan", count, step => {
    check(volume.resolve(marks[step]) is :original(found) and found.newer?.file == last)
  })

  timed_reopening(edit volume)

  // The last scan is thrown out, and all of the others are on its trail.
  if is_swept {
    _ = volume.bookmark("/scan.pdf")
    volume.remove("/scan.pdf")
    timed_sweep(edit volume)
  }

  timed("file a scan", count, step => {
    at = scattered(step, count)
    volume.rename("/~Sorting/{at}.pdf", "/Parts/{at}.pdf")
  })

  for step, mark in marks {
    check(
      volume.resolve(mark) is :original(found)
        and found.path == "/Parts/{step}.pdf"
        and found.newer is none
    )
  }

  var path = "/Parts/0.pdf"
  timed("tour scratch folders", count, step => {
    volume.create_folder("/~{step}")
    volume.rename(path, "/~{step}/0.pdf")
    path = "/~{step}/0.pdf"
  })
}

// Each rename asks whether a bookmark follows the part, and its one bookmark is under every backup.
fn kept_backups(count: Int) {
  Console.print("One part with {count.with_commas()} backups")
  var volume = Volume.new(5)
  volume.create_file("/0.ly", "scan")
  mark = volume.bookmark("/0.ly")
  timed("save from a random name", count, step => {
    volume.create_file("/sed{step}", "saved")
    volume.rename("/0.ly", "/{step}.bak")
    volume.rename("/sed{step}", "/0.ly")
  })

  timed_reopening(edit volume)
  timed("renumber", count, step => volume.rename("/{step}.ly", "/{step + 1}.ly"))
  check(volume.resolve(mark) is :original(found) and found.newer?.path == "/{count}.ly")
}

// Each part is renamed over the one before, whose bookmarks all become guests.
fn joined_parts(count: Int) {
  Console.print("{count.with_commas()} bookmarked parts that are renamed over each other")
  var volume = Volume.new(8), marks = List<Bookmark>()
  for step in 0..count {
    volume.create_file("/{step}.pdf", "scan")
    marks.push(volume.bookmark("/{step}.pdf"))
    volume.rename("/{step}.pdf", "/{step}.ly")
  }

  timed("rename", count, step => volume.rename("/{step}.ly", "/previous"))
  timed_reopening(edit volume)
  volume.remove("/previous")
  for step in 0..count { volume.create_file("/{step}.ly", "saved") }
  timed("resolve a lost part", count, step => {
    check((volume.resolve(marks[step]) is :missing) == (step < count - 1))
  })
}

fn many_names(count: Int) {
  Console.print("One file with {count.with_commas()} names in one folder")
  var volume = Volume.new(2)
  tacet = volume.create_file("/tacet.pdf", "")
  timed("link", count, step => volume.link("/tacet.pdf", "/{step}.pdf"))
  timed_reopening(edit volume)
  check(volume.paths(tacet).size == count + 1)
  timed("remove", count, step => volume.remove("/{scattered(step, count)}.pdf"))
  check(volume.paths(tacet) == ["/tacet.pdf"])
}

// All of the bookmarks end up on one trail, inside the loans of all of the vacant names.
fn thrown_out_links(count: Int) {
  Console.print("One part that's thrown out after {count.with_commas()} bookmarked names")
  var volume = Volume.new(7), marks = List<Bookmark>()
  volume.create_file("/0.pdf", "scan")
  for step in 0..count {
    marks.push(volume.bookmark("/{step}.pdf"))
    volume.link("/{step}.pdf", "/{step + 1}.pdf")
    volume.remove("/{step}.pdf")
  }

  volume.remove("/{count}.pdf")
  timed_sweep(edit volume)
  volume.create_file("/{count}.pdf", "stranger")
  for mark in marks { check(volume.resolve(mark) is :missing) }
  check(volume.take_image().size <= 8 * count)
}

fn deep_folders(depth: Int) {
  Console.print("One file under {depth.with_commas()} folders")
  var volume = Volume.new(3)
  volume.create_folder("/a")
  file = volume.create_file("/a/part.pdf", "")
  mark = volume.bookmark("/a/part.pdf")
  for _ in 1..depth {
    volume.create_folder("/b")
    volume.rename("/a", "/b/a")
    volume.rename("/b", "/a")
  }

  path = "/a".repeat(depth) + "/part.pdf"
  timed("reverse lookup", 10, _ => check(volume.paths(file) == [path]))
  timed_reopening(edit volume)
  check(volume.resolve(mark) is :original(found) and volume.lookup(found.path) == file)
  volume.remove_all("/a")
  check(volume.resolve(mark) is :missing)
}

fn many_openings(count: Int) {
  Console.print("One part after {count.with_noun("opening", "openings")}")
  var volume = Volume.new(6), marks = List<Bookmark>()
  volume.create_file("/part.pdf", "scan")
  for _ in 0..count {
    marks.push(volume.bookmark("/part.pdf"))
    volume = Volume.open(volume.take_image(), volume.serial + 1)
  }

  timed("resolve an original", 1_000_000, step => {
    check(volume.resolve(marks[scattered(step, count)]) is :original(_))
  })
}

fn timed_reopening(edit volume: Volume) {
  start = Clock.monotonic()
  image = volume.take_image()
  taken = Clock.monotonic()
  opened = Volume.open(image, volume.serial + 1)
  report("take an image", (taken - start).micros(), "µs")
  report("open it", (Clock.monotonic() - taken).micros(), "µs")
  report("its size", image.size, "bytes")
  volume = opened
}

fn timed_sweep(edit volume: Volume) {
  start = Clock.monotonic()
  volume.sweep()
  report("sweep", (Clock.monotonic() - start).micros(), "µs")
}

fn timed<E>(title: Str, count: Int, run: fn(Int) fails E) fails E {
  start = Clock.monotonic()
  for step in 0..count { run(step) }
  report(title, (Clock.monotonic() - start).micros() * 1000 / count, "ns")
}

fn report(title: Str, amount: Int, unit: Str) {
  Console.print("  {title.pad_end(24)}{amount.with_commas().pad_start(12)} {unit}")
}

fn check(is_right: Bool) {
  if not is_right { panic("wrong answer") }
}
