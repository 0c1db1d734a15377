# Reviews

## 2027-01-08, at 82226c5
One bug was found, and it isn't in sweeping.

### Bug: a save by exchange is missed if the library and the new file are both in scratch folders
On a new volume with the folders /.library and /.TemporaryItems:
1. Create and bookmark /.library/flute.pdf.
2. Create /.TemporaryItems/flute.pdf, and exchange it with /.library/flute.pdf.
3. Remove /.TemporaryItems/flute.pdf.
4. Rename /.library/flute.pdf to /.library/flute1.pdf.

| After step | The right answer | What the program gave |
|-|-|-|
| 2 | The original at /.TemporaryItems/flute.pdf, with /.library/flute.pdf as newer | That original, with nothing newer |
| 3 | A swapped-in guess at /.library/flute.pdf | A guess there by the last name |
| 4 | A swapped-in guess at /.library/flute1.pdf | Missing |

So the old version is given with no warning, and then the part is lost, against rule 5 of NOTES.md.
README.md counts an exchange with a file that has a scratch name as a save, and any path through
/.TemporaryItems is such a name. NOTES.md says that for a file that arrives at a part's name, the
folders that the part was bookmarked in don't count. Limit 1 doesn't excuse it, since the flute was
bookmarked in the library beforehand, and this is no move to a backup.

The order of the exchange's arguments makes no difference, and step 2 goes wrong in /Scans.new and
/.music.old too. The answers are right in /library, and also in /.library if the editor removes the
part and renames the same temporary file to it. A sweep can lose the part as well: bookmark it as
/.library/scan.pdf, rename it to flute.pdf, do steps 2 and 3, and sweep. It's then missing.

### Gaps for the owner to decide
README.md or NOTES.md names or implies each of these. Each was tried, and could hurt a user.
1. **Numbered backups leave the bookmark on an old version.** Bookmark /a.ly. Twice, rename it to
   /a.ly.1 and create /a.ly. The answer is a *swapped-in* guess at the stale /a.ly.1, and stays
   there through later saves. README.md only promises a guess by the last name, and doesn't warn of
   this. If an editor rotates /a.bak to /a.bak.1, that's the original, with nothing newer.
2. **A part whose name ends in .part isn't followed through a backup.** Rename a bookmarked
   /oboe.part to /oboe.part.bak, and create /oboe.part. The answer is the backup, with nothing
   newer. Remove the backup and rename the part, and it's missing. It's a likely name here.
3. **A sweep loses a part that's still there, if its save wasn't recognized.** Bookmark /a, move it
   to /P/a, remove that and create it again. The guess at /P/a becomes missing after a sweep. A sweep
   in the middle of a save that removes the part first also loses it, once it's moved.
4. **A sweep doesn't help if the season's folder held hard links.** Link 10,000 kept parts into
   /Season, bookmark the links, remove /Season and sweep. Over five seasons the image grew from
   0.6 MB to 7.1 MB. README.md says that a vacant name costs room until it's used again, but a name
   in a removed folder never can be.
5. **The 8-byte bound can be passed.** Bookmark /Hire/flute.pdf, link it to /Parts/flute.pdf, remove
   the first name and bookmark the second. Save /Hire/flute.pdf, remove it and sweep. The image is
   23 bytes larger than without the first bookmark. This is the third open question in NOTES.md.
6. **A thrown-out part isn't forgotten while its backup is kept,** and a later save at its name is
   offered as newer. An original that's left under another hard link *is* forgotten, so its bookmark
   is missing after that link is saved. These are the first two open questions.
7. **Renaming a sorting folder leaves its parts set aside.** Move a bookmarked /scan.pdf to
   /~Sorting/flute.pdf, rename /~Sorting to /Brahms, and create /scan.pdf. That's offered as a newer
   flute.
8. **Two openings with one serial number mistake each other's files.** A horn's bookmark from one
   gave a tuba as the original on the other.

README.md's six limits, which the owner has accepted, behave as it says.

### What else was tried, and was right
- 200,000 random stories of 400 calls, with nested and hidden folders, links, exchanges and sweeps.
  Nothing panicked, each image opened, and reopening changed no answer.
- 100,000 such stories that went on from forged images with right checksums. Nothing panicked.
- 500,000 stories with and without their sweeps. In 105, a bookmark that wasn't forgotten later got
  another answer. Nine short ones were read, and none was counted as a bug, since NOTES.md lets a
  sweep change how the files of forgotten bookmarks are judged.
- 100,000 stories in a plain and in a hidden library. 215 differed, and the shortest of those move
  a part between two scratch names, one of them outside the library. They weren't counted as bugs.
- Sweeps of a million bookmarks on one name, on kept backups and on hard links, each in under a
  second, and 30 seasons of 100,000 parts.
- An image with a 4.3 GB file and a 200 KB name, and README.md's examples in another project.

Names that were chosen to collide in Stet's hash tables still haven't been tried.

## 2027-01-08, at 6aa2744
A second review of the same code, which looked where the first didn't. It found four more bugs.

### Bug 1: a backup that's moved over a trashed part takes its bookmark, and its own save is missed
On a new volume with /Parts and /.Trash, and bookmarked /Parts/flute.pdf and /Parts/oboe.pdf:
1. Rename the flute to /.Trash/part.pdf.
2. Rename the oboe to /Parts/oboe.tmp, and then to /.Trash/part.pdf. Create /Parts/oboe.pdf.
3. Remove /.Trash with all that's in it, and rename /Parts/oboe.pdf to /Parts/oboe1.pdf.

| The bookmark | The right answer | What the program gave |
|-|-|-|
| Flute, after step 2 | A guess at /.Trash/part.pdf by the last name | A *swapped-in* guess there, which is the oboe |
| Oboe, after step 2 | The original there, with /Parts/oboe.pdf as newer | That original, with nothing newer |
| Oboe, after step 3 | A swapped-in guess at /Parts/oboe1.pdf | Missing |

README.md counts step 2 as a save of the oboe, and rule 9 of NOTES.md says that it's followed.
NOTES.md also says that a move over a backup isn't a save of it if it was set aside from a
bookmarked name, as the flute was. All three answers are right if the oboe goes straight to the
trash, and the oboe's are right if the flute was trashed under another name.

If the oboe is restored from the trash instead of being saved, the flute's bookmark goes with it as
swapped in, and a sweep doesn't forget it. With /last.bak in place of the trash and both parts
created again, neither save is followed, and both are missing once /last.bak is gone and they move.

### Bug 2: a forged image takes minutes to open
Bookmark /a, rename it to a name of 8,000,000 letters and .bak, and take an image. In that image,
give its trail 800,000 more copies of its wait, named w0, w1 and so on, and a right checksum.

`Volume.open` should accept or refuse those 41 MB in about a second, since rule 16 of NOTES.md says
that no bytes make opening hang. It accepted them after 156 s. The time goes with the square of the
size: 2.4 s for 5 MB, and 10 s for 10 MB. A long name alone (12 MB) took 3 ms, and a million waits
alone (22 MB) took 0.2 s. No names were chosen to collide, so README.md's warning doesn't cover it.

### Bug 3: a part loses the name that it had before its last move
On a new volume with /Parts, and bookmarked /flute.pdf and /oboe.pdf:
1. Rename the oboe to /Parts/oboe.pdf.
2. Rename the flute to /previous, and create /flute.pdf.
3. Rename the oboe to /previous, and create /Parts/oboe.pdf. Remove /previous.

The oboe should be a guess at /Parts/oboe.pdf by the last name. README.md promises that for an
editor that gives its backup an ordinary name, once the backup is gone. It was missing. The answer
is right if the flute isn't bookmarked.

A save loses that name too. Bookmark /a, rename it to /b and then to /c, and rename a new /x.tmp
over it. Remove /c and create /b. It's missing, though without the save it's a guess at /b.

### Bug 4: the order of an exchange's arguments changes a later answer
On a new volume with /.library and /.Trash, and a bookmarked /.library/a:
1. Rename the part to /a.bak, create /.library/a, and rename /a.bak to /.Trash/a.
2. Undo that save by `exchange("/.library/a", "/.Trash/a")`.
3. Redo it: rename /.library/a to /.library/a.bak, and /.Trash/a to /.library/a.

The answer should be the original at /.library/a.bak, with /.library/a as newer, since that came
from a scratch name and had no bookmark left. It had nothing newer. The answer is right if step 2's
arguments are swapped, which makes the same change to the volume.

### More gaps for the owner to decide
1. **A parked part is lost if its new version is renamed over it from an ordinary name.** Rename a
   bookmarked /1.pdf to /1.tmp, rename a new /sedX41k over it, as `sed -i` does, and rename that to
   /2.pdf. It's missing. So is /~Sorting/flute.pdf, once it's replaced by /rescan.pdf and filed.
   NOTES.md makes this exception, but README.md says that a rename over a file is a save.
2. **Bookmarking an old backup can make a part's saves be missed.** Bookmark /flute.pdf and an older
   /.backups/flute.pdf. Rename the first over the second, and create /flute.pdf. The flute's answer
   is the backup, with nothing newer. It's right if the old backup wasn't bookmarked.
3. **Calls in a chosen order can make saves and resolving slow.** Bookmark 50,000 files, rename each
   over /part in falling order of `splitmix.mix` of its number, and resolve them all. That took
   38 s, against 0.04 s in their own order. It wouldn't happen by accident.

### What else was tried, and was right
- Fifteen ways to save a part, or to set it aside and restore it, after 24,000 random histories.
  Each matched a plain rename over it. With scratch names that the history had already used, the
  short differences that were read were gap 2, or cases that README.md or NOTES.md describes.
- Four ways to trade two parts' names by way of temporary ones, after 80,000 random histories. The
  differences that were read were exchanges of two names of one file, which change nothing.
- 40,000 stories with extra slashes, and 20,000 with folders in place of files. No answer changed.
  With each exchange's arguments swapped, 20 of 40,000 did, which led to bug 4.
- 4,000 stories among sixteen scratch folders. Reopening changed no answer.
- 20,000 stories on this version and on the last one before sweeps, with the same answers and the
  same bytes in their images.
- 4.4 million forged bookmarks with right checksums were read and resolved, and none panicked.

Names that were chosen to collide in Stet's hash tables weren't tried here either.
