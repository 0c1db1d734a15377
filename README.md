# bookmarks
An orchestra's librarians constantly move, rename and edit their scanned parts, and that breaks the
concert lists that point to them. This package gives such a list a bookmark to keep in place of each
path. The bookmark goes on finding its part, and says so whenever it's only guessing.

The files are on a *volume*, which is a simulated file system that's held in memory. The package
doesn't follow files on your real disk. This page also uses these words:
- A *part* is one player's music, such as /Brahms/oboe.pdf. Any file or folder that you bookmark is
  treated in the same way, and the very file that you bookmarked is the *original*.
- A *save*, or replacement save, is when an editor puts a new file in a part's place, instead of
  writing to the old one. It's still the same part to you, but it's no longer the original.
- A *clue* is a reason to think that some other file is your part, such as that it was swapped in by
  a save, or has the part's old path.
- To *resolve* a bookmark is to ask the volume where its part is now.

## Getting started
If you don't have a project yet, `stet new concert tool empty` makes one in the folder concert. In
your project, run `stet add PATH/TO/THIS/FOLDER orchestra/bookmarks` to add this package. Then put
this in src/main.stet, and run it with `stet run src/main.stet`:

```stet
import orchestra/bookmarks { Bookmark, Volume }

fn main() {
  var volume = Volume.new(Random.bytes(8).load_le64(0))  // Each volume needs its own serial number.
  volume.create_folder("/Brahms")
  volume.create_file("/oboe.pdf", "first scan")
  stored = volume.bookmark("/oboe.pdf").to_bytes()  // This is 27 bytes, to keep anywhere.

  // A librarian files the part, and then an editor saves it by swapping in a new file.
  volume.rename("/oboe.pdf", "/Brahms/oboe.pdf")
  volume.create_file("/oboe.tmp", "with cues")
  volume.rename("/oboe.tmp", "/Brahms/oboe.pdf")

  match volume.resolve(Bookmark.from_bytes(stored)) {
    :original(found) => {
      Console.print("it's at {found.path}")
      if found.newer is some(newer) { Console.print("but {newer.path} seems to be newer") }
    }
    :guess(guess) => Console.print("perhaps {guess.path}, since {guess.clue}")
    :missing => Console.print("it's gone")
  }
}
```
This prints `perhaps /Brahms/oboe.pdf, since it was swapped in for the original, as editors do when
they save`. To see a whole concert's parts followed, run `stet run demo/main.stet` in this folder.

So long as each volume has its own serial number, it's proved that a bookmark finds its original
while that exists, and never calls another file the original. Following a save is only tested, and
has some [limits](#limits-and-warnings). The end of this page lists [what's proved](#whats-proved)
and [what's only tested](#whats-only-tested). To check it all yourself, run `stet prove --thorough`
and `stet test --thorough --scripts` in this folder.

## Calls
| On a `Volume` | What it does |
|-|-|
| `bookmark(path)` | Bookmarks a file or a folder. `to_bytes()` and `Bookmark.from_bytes` store and read one |
| `resolve(bookmark)` | Returns `:original`, `:guess` or `:missing` |
| `paths(file)` | Reverse lookup: all of a file's current paths, sorted |
| `lookup(path)` | Returns the `FileId` at a path, if there is one |
| `has(file)`, `kind(file)`, `list(folder)`, `read(file)`, `write(file, contents)` | Inspect a file or a folder by its id, or write a file in place |
| `create_file(path, contents)`, `create_folder(path)`, `link(existing, path)` | Add a file, a folder or a hard link |
| `rename(source, target)`, `exchange(one, other)` | Move a name, replacing what's at the target, or trade two names |
| `remove(path)`, `remove_all(path)` | Remove a name or an empty folder, or everything under a name |
| `sweep()` | Forgets the parts that were thrown out. It can't be refused |
| `take_image()` | Returns the volume as bytes, which `Volume.open(bytes, serial)` opens |

Paths start with `/`. A call that can't be done fails with a `Refusal`, such as `:not_found`.

A `FileId` is a record number and a count of how often that number has been reused. Each file also
has links back to its parents, so finding its current paths never scans the volume. A bare `FileId`
only means something on the volume that issued it, and on those that inherited its file. A bookmark
knows its volume.

## How a bookmark is resolved
If the bookmarked file survives under any name, the answer is `:original`. When a save left it
behind, as a backup or under another hard link, the answer's `newer` is a guess at the saved
version. Once the original is gone, the answer is a `:guess`, by the first clue that finds a file:

| Clue | The file |
|-|-|
| `:swapped_in` | Took the original's place in a replacement save, or a series of them, wherever it has moved since |
| `:last_name` | Has the name that the part had last, or the one before its last move if it hasn't been saved since, unless it's been swept away |
| `:old_folder` | Has the bookmarked name in the bookmarked folder, wherever that folder is now |
| `:old_path` | Has the bookmarked path. This is the only clue for a bookmark that the volume doesn't know |

### What counts as a save
Editors usually work by way of a temporary file or a backup, which the volume knows by its name. A
*scratch name* starts with `.` or `~`, ends with `~`, or has the extension backup, bak, new, old,
orig, part, temp or tmp, in capitals or not. Any path through a folder with such a name is a scratch
name too, and every other name is *ordinary*. A part that's moved to a scratch name is *set aside*,
whether an editor is backing it up or a librarian is sorting or trashing it. A
*hidden library* is a folder such as /.library, which has a scratch name but is where parts belong.

These count as saves:
1. A file is renamed over the old one.
2. The old file is exchanged with one that has a scratch name.
3. The old file is removed or set aside, and the next to have its name comes from a scratch name.
4. The old file is set aside, and the next to have its name is created there.
5. The old file is set aside, and the next to have its name is a *draft*, which is renamed from any
   name in the same folder, as by `sed -i.bak`. That counts just as if it had been created there,
   unless a bookmark follows the name that it came from, even one made on an earlier version.

An editor that gives its backup an ordinary name is still found by `:last_name`, but only once that
backup is gone, and until its file is moved. So is one whose new file comes to the vacant name from
an ordinary name in another folder, or from any ordinary name by a link or after a removal.

A bookmarked part keeps the name that it left as a clue, even if it counts as another part's save
where it arrives. That other part's bookmarks don't gain the clue, and a later save drops it.

A bookmarked part that's set aside under the same name as another, such as /.Trash/part.pdf, isn't
that one's save, whatever scratch names it passed through. Each one's own save is still followed.
Nor is it a save when two bookmarked parts are exchanged between hidden libraries. The order of an
exchange's two paths changes no answer. The code for all of these rules is in src/trails_saves.stet.

### Renumbering
A librarian who renumbers parts sets them aside too, by moving /1.pdf to /1.tmp and then to /2.pdf.
So when a set-aside file is renamed to an ordinary name, it *comes back*: it was moved, not saved.
Every bookmark that followed it then follows it again, including those made on its earlier versions.
What took its old name meanwhile is no longer offered as its saved version, and keeps its own
bookmarks. The file can pass through any number of scratch names, and parts can move in any order.
The folders that it was already in, such as a hidden library, don't make its new name a scratch
name. Renaming a folder above it doesn't bring it back, so to file the parts in /~Sorting, move each
one out.

## Keeping a volume
A volume can be turned into bytes, its *image*, and opened again in a later run. This example writes
two files in the current folder, and then reads them as the next run would. If your package.stet has
`limits src/main.stet`, add the indented line `may edit oboe.bookmark, library.image` under it.

```stet
import io
import orchestra/bookmarks { Bookmark, Volume }

fn fresh_serial() -> u64 { Random.bytes(8).load_le64(0) }

fn tonight() {
  var volume = Volume.new(fresh_serial())
  volume.create_file("/oboe.pdf", "first scan")
  io.save("oboe.bookmark", volume.bookmark("/oboe.pdf").to_bytes())
  volume.rename("/oboe.pdf", "/oboe 1.pdf")
  io.save("library.image", volume.take_image())
}

fn next_morning() {
  volume = Volume.open(io.read("library.image"), fresh_serial())  // Each opening needs its own.
  if volume.resolve(Bookmark.from_bytes(io.read("oboe.bookmark"))) is :original(found) {
    Console.print("it's at {found.path}")  // This prints "it's at /oboe 1.pdf".
  }
}

fn main() {
  tonight()
  next_morning()
}
```
You can take an image at any time, even halfway through a save or a renumbering, and go on using the
volume. The opened volume has the same files, ids, names and contents. Each bookmark that was made
before the image, on that volume or on the way to it, answers as if it had never been closed. So
take an image after you make bookmarks, and see the [warnings](#images) before you share one.

`Volume.open` fails with an `Unopenable`:

| Refusal | The cause |
|-|-|
| `:damaged` | The image was cut short, lengthened or changed |
| `:unknown_format` | The checksum is right, but the bytes are something else, such as a bookmark |
| `:used_serial` | The number is that of the imaged volume, or of one that it descends from |

## Sweeping
A volume remembers each bookmarked part that you remove, at about 100 bytes in every image, until
you call `volume.sweep()`. That forgets each file or folder whose bookmarks have no file left to
follow. It changes no file or name, and a second sweep straight after it changes nothing.

A forgotten part's bookmarks can still be read and resolved, and are still guessed by `:old_folder`
and `:old_path`. They get no more guesses by `:last_name`, and a file that takes one of the part's
vacant names isn't its save. A part isn't forgotten while its bookmarks follow a saved version or
another hard link, or would follow a set-aside file if that came back. So empty the trash and remove
backups first. A sweep can't be undone, so see [its warnings](#sweeps) too.

## Limits and warnings

### Saves
Some stories can't be told from others that make the same calls. A real backup that's renamed to an
ordinary name can't be told from a renumbered part, so it counts as the part too, and the saved
version is no longer offered. And until a set-aside part comes back, a new file under its old name
looks like a save, and is offered as one.

These limits each have a way round, and tests/limits.tests plays them by number.
1. **A hidden folder is a library only for a file that was in it, and bookmarked, before it was set
   aside.** If a bookmarked /scan.pdf is filed in /.library, the next /scan.pdf is taken for its
   save, and a move from /.library/1.pdf to /.backups/1.pdf isn't taken for a backup. To avoid this,
   give the library an ordinary name. Or else file each scan before you bookmark it, and give
   backups names such as 1.pdf.bak.
2. **Once a set-aside part's old name is taken, its saved version can come back only after a plain
   rename over it,** as from /x.tmp to /~Sorting/flute.pdf. After other saves, the bookmarks stay
   with what took the old name. To avoid this, give the part an ordinary name before you edit it, or
   leave its old name vacant until it's back.
3. **A link and a removal don't bring a set-aside file back,** so parts that are renumbered that way
   look like saves of their neighbors. To avoid this, move parts by `rename` or `exchange`.
4. **A removed name's bookmark may follow any of the file's other names,** even one in the trash,
   and it misses the saves of the rest. To avoid this, bookmark the name that you mean to keep, or
   remove the other unwanted names before the bookmarked one.
5. **A folder that's swapped in isn't a save of each part in it.** Only the folder's own bookmark
   follows it. Its parts are found by `:old_path`, so only once the old ones are gone, and at their
   bookmarked paths. To avoid this, rename each new part over the old one, or bookmark the parts
   again after the swap.
6. **An unbookmarked part that's renamed to its set-aside neighbor's name counts as that neighbor's
   save.** The neighbor takes its bookmarks back when it gets an ordinary name again, but if it's
   thrown out instead, they stay with the wrong part. To avoid this, bookmark the part before you
   rename it, or first give the neighbor an ordinary name.
7. **A set-aside part is lost if its new version is renamed over it from an ordinary name,** as when
   `sed -i` saves /1.tmp. That looks like the next backup. To avoid this, give the part an ordinary
   name before you edit or replace it.
8. **A backup that's moved over a followed file in a scratch folder can count as its save,** and
   then its own save is missed. That happens if the file was bookmarked there, as an old backup
   might be, or was saved there by anything but a plain rename over it. To avoid this, don't
   bookmark backups, and give a part an ordinary name before you edit it.
9. **Numbered backups, such as a.ly.1, can leave a bookmark on an old version.** Those are ordinary
   names, so the bookmark goes with the first backup, and takes each later one for its save. Moving
   a.bak to a.bak.1 brings it back in the same way. To avoid this, have the editor end each backup's
   name with `~` or `.bak`.
10. **A part whose own name is a scratch name misses some saves.** For /oboe.part, neither
    /oboe.tmp nor /oboe.part.bak is a scratch name, so only a rename over it is sure to be followed.
    To avoid this, give it an ordinary name, such as /oboe.part.pdf.
11. **An unbookmarked part from another hidden library looks like an editor's new file,** so
    exchanging it with a bookmarked one counts as a save. To avoid this, bookmark both first.

### Images
An image doesn't know a bookmark that was made later, or on another opening. If both volumes
inherited the bookmarked file and it's still here, the answer is `:original`, with nothing newer.
Otherwise only its old path counts, since files that were created apart are never the same file.
**So such a bookmark follows no saves here.** To avoid this, take an image after you make bookmarks.
After you open an old image or get bookmarks from another librarian, resolve each one and bookmark
the path that it gives, before anyone saves the part. Check a guess before you do that.

An image can't know which serial numbers its other openings took, and two volumes with one number
can mistake each other's files. So draw each number at random, and don't just add one to the last.

### Sweeps
- **Don't sweep during a save.** A part that an editor has just removed in order to save it can't be
  told from one that you threw out, so the saved version isn't followed. If that happens, bookmark
  it again.
- **An original that a save left under another hard link doesn't keep a part from being forgotten,**
  since the bookmarks went on to the saved version. They still find that original, but follow no
  more saves. Bookmark it again if you mean to keep it.
- **A part that's only guessed by `:last_name` is forgotten,** since its save wasn't recognized. So
  before you sweep, check such guesses and bookmark their paths.
- **Bookmarks of removed hard links aren't forgotten while the file has another name,** and each
  costs room even if its folder is gone. So for a season's folder of links, bookmark the parts'
  lasting names instead.

Each forgotten bookmark leaves at most 8 bytes in later images, so that its number is never given to
another part. 50,000 of them leave 150 KB. A file that's still bookmarked keeps all of its clues,
even those that were recorded while a forgotten bookmark followed it. Those can be some tens of
bytes more, which you avoid by only bookmarking the hard link that you mean to keep.

In memory, each forgotten bookmark still costs about 8 bytes, for good. The rest of its room is kept
for later bookmarks, so it doesn't add up over the seasons. To give that room back, take an image
and open it.

## Speed and memory
With a million bookmarked parts, a reverse lookup takes about a microsecond, resolving under half
of one, and a save one to three. test/scale.stet measures these. A bookmarked name costs the volume
some memory until it's swept away, and a save costs none once its backup is gone. Bookmarking the
name again costs no more, unless a backup was set aside since the last bookmark and is still there.
That costs about 65 bytes, since the backup could come back for the older bookmarks alone. If one
set-aside file is bookmarked anew in many scratch folders, and loses its name to another file in
each, its moves take time in proportion to their number.

When a bookmark's name is removed and it goes on to another hard link, the vacant name waits for a
save. That costs a few hundred bytes until the name is used again, and a new bookmark of the file
costs those 65. Resolving takes time that's logarithmic in the number of such names.

A set-aside part costs room for every folder above its old name, so 2,000 parts from 2,000 folders
deep make a 36 MB image. To avoid this, keep folders shallow, or remove backups and empty the trash.

Those logarithmic times can be defeated on purpose. Renaming 50,000 bookmarked files over one name,
in an order that was worked out to be the worst, and resolving them can take over a minute. That
won't happen by accident, so just don't let a stranger choose the order of so many calls.

A sweep that forgets a million parts takes about 0.8 s. test/scale.stet also measures images:

| The volume | Taking an image | Opening it | Its size |
|-|-|-|-|
| 1,000 small bookmarked parts | 0.6 ms | 0.5 ms | 128 KB |
| A million of them | 0.6 s | 0.9 s | 135 MB |
| Folders nested 200,000 deep | 30 ms | 20 ms | 11 MB |

Taking one briefly needs memory for a copy of the volume as well. An opening adds about 10 bytes
to later images, and resolving finds an ancestor by one lookup, however many there are. A finished
save leaves only counters there. The record that it freed takes about 15 bytes until the next file
uses it. A stored bookmark is usually 9 bytes longer, and at most 16, if its file was inherited or
an image has been taken of its volume.

## What's proved
These hold after any series of changes, sweeps, images and openings, if you give each volume and
each opening its own serial number. They don't say that a bookmark follows a save, which is only
tested. Nor do they rule out a panic, except where they say so. The volume checks its own
bookkeeping as it runs, and would panic if that were wrong.
- Once a bookmarked file is gone, no other file is ever called the original, whatever changes are
  made and whoever gets its record number.
- While the file exists, the answer is `:original` with that file's id. Any other file is offered
  only as a guess. A `:guess` or a `newer` is a file that exists and is of the bookmarked kind, and
  a `newer` is never the original itself.
- Each path in an answer leads to its file. The answer isn't `:missing` while a file of the
  bookmarked kind has the bookmarked path.
- Reverse lookup returns exactly the paths at which `lookup` finds the file, without extra slashes,
  sorted and each once. A file exists just as long as it has a path.
- Each name in a folder belongs to a file that exists, and no folder is inside itself.
- Only `rename`, `remove` and `remove_all` can destroy a file. `rename` can only destroy the one at
  its target, and `remove` the one that it names.
- A refused change leaves the volume as it was.
- A sweep changes no file, name, id or contents. Straight after it, each bookmark is offered the
  same saved version as before, if it had one. That's its `:swapped_in` guess or its `newer`.
- If a volume's image opens, it has the same file at each path, with the same id and contents. It
  never gives out the id of a file that was gone when the image was taken. It can give out the id of
  one that was created later, so keep bookmarks between runs, and not bare ids.
- When a volume and an opening of it are worked on apart, a bookmark is the original on both exactly
  if both inherited its file and still have it.
- No image is opened unless its CRC-32C matches. Any bytes that do open give a volume whose names
  and reverse lookup agree. No bytes can make decoding an image or checking its folders panic.
- `lookup`, `paths`, `resolve` and `Volume.open` always end.
- A stored bookmark reads back the same, none is accepted unless its CRC-32C matches, and no bytes
  can make the reader panic.

## What's only tested
- A valid change is accepted, and leaves the names and contents that it should. Random changes are
  compared with a plain table of paths. This includes which files `remove_all` destroys, and that a
  file outlives a removed name if it has another.
- Which file is guessed or called `newer`, and by which clue. Random seasons overlap moves with
  fifteen ways of saving, in plain and hidden libraries, and save, trash and restore set-aside
  parts. Parts that share scratch names have to follow their own saves, and no other part. Guesses
  by the last name are compared with a plain record for each bookmark. Random stories compare each
  rename to a vacant name with creating a file there.
- The order of an exchange's paths changes no answer. Random stories with each exchange reversed
  have to give the same images.
- Renumbered parts keep their bookmarks. Random seasons move and exchange them among ordinary and
  scratch names, in plain and hidden libraries, with all or only some of them bookmarked.
- A bookmark follows the saves of its own hard link, and of another once that's removed. Random
  seasons link parts into other folders, and save, renumber, trash and remove the links.
- A volume's own image opens, unless the serial number is used, and reopening changes no guess,
  `newer` or choice of path. Random stories compare a volume that's often reopened with one that
  stays open, and check the answers to unknown bookmarks on old images and on copies.
- A sweep forgets just the bookmarks that have no file left to follow, for good. Straight after it,
  the others answer as before, though it can change whether a later move counts as a save for them.
  A second one changes nothing. Random stories find out what each bookmark would follow by saving
  every file on a copy, and measure the image after a last sweep.
- A finished save costs no lasting memory, and leaves only counters in an image. The other sizes
  above are tested or measured too.
- A bookmark or an image that has a byte changed, is cut short or is lengthened is refused. The
  checksum doesn't stop a deliberate forgery.
- What a forged image says about saves and bookmarks can't make opening or a later call panic, and
  its counts can't claim memory that its size doesn't justify.
- Opening takes time in proportion to an image's size. test/open_work.sh counts the work for forged
  images that grow in every way at once, and test/forged.stet times one of 21 MB. This relies on
  Stet's hash tables, which are seeded at random. Names that were chosen to collide in those haven't
  been tried.
- Only a sweep, and taking or opening an image, scan the volume. test/no_scan.sh counts the work of
  every other call, without a clock, on a small volume and on one that's 256 times as large, has
  been reopened 256 times as often, and has a part whose history is 256 times as long.
  test/scale.stet times a million files, 200,000 set-aside scans that had one name, 200,000 backups
  of one part, 200,000 names for one file, and folders nested 200,000 deep.
