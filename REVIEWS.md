# Reviews

## 2027-01-08, at 82226c5
One bug was found, and it isn't in sweeping.

### Bug: a save by exchange is missed if the library and the new file are both in scratch folders
On a new volume with the folders /.library and /.TemporaryItems:
1. Create and bookmark /.library/flute.pdf.
2. Create /.TemporaryItems/flute.pdf, and exchange it with /.library/flute.pdf.
3. Remove /.TemporaryItems/flute.pdf.
4. Rename /.library/flute.pdf to /.library/flute1.pdf.

| After step | The right answer | What the program gave |
|-|-|-|
| 2 | The original at /.TemporaryItems/flute.pdf, with /.library/flute.pdf as newer | That original, with nothing newer |
| 3 | A swapped-in guess at /.library/flute.pdf | A guess there by the last name |
| 4 | A swapped-in guess at /.library/flute1.pdf | Missing |

So the old version is given with no warning, and then the part is lost, against rule 5 of NOTES.md.
README.md counts an exchange with a file that has a scratch name as a save, and any path through
/.TemporaryItems is such a name. NOTES.md says that for a file that arrives at a part's name, the
folders that the part was bookmarked in don't count. Limit 1 doesn't excuse it, since the flute was
bookmarked in the library beforehand, and this is no move to a backup.

The order of the exchange's arguments makes no difference, and step 2 goes wrong in /Scans.new and
/.music.old too. The answers are right in /library, and also in /.library if the editor removes the
part and renames the same temporary file to it. A sweep can lose the part as well: bookmark it as
/.library/scan.pdf, rename it to flute.pdf, do steps 2 and 3, and sweep. It's then missing.

### Gaps for the owner to decide
README.md or NOTES.md names or implies each of these. Each was tried, and could hurt a user.
1. **Numbered backups leave the bookmark on an old version.** Bookmark /a.ly. Twice, rename it to
   /a.ly.1 and create /a.ly. The answer is a *swapped-in* guess at the stale /a.ly.1, and stays
   there through later saves. README.md only promises a guess by the last name, and doesn't warn of
   this. If an editor rotates /a.bak to /a.bak.1, that's the original, with nothing newer.
2. **A part whose name ends in .part isn't followed through a backup.** Rename a bookmarked
   /oboe.part to /oboe.part.bak, and create /oboe.part. The answer is the backup, with nothing
   newer. Remove the backup and rename the part, and it's missing. It's a likely name here.
3. **A sweep loses a part that's still there, if its save wasn't recognized.** Bookmark /a, move it
   to /P/a, remove that and create it again. The guess at /P/a becomes missing after a sweep. A sweep
   in the middle of a save that removes the part first also loses it, once it's moved.
4. **A sweep doesn't help if the season's folder held hard links.** Link 10,000 kept parts into
   /Season, bookmark the links, remove /Season and sweep. Over five seasons the image grew from
   0.6 MB to 7.1 MB. README.md says that a vacant name costs room until it's used again, but a name
   in a removed folder never can be.
5. **The 8-byte bound can be passed.** Bookmark /Hire/flute.pdf, link it to /Parts/flute.pdf, remove
   the first name and bookmark the second. Save /Hire/flute.pdf, remove it and sweep. The image is
   23 bytes larger than without the first bookmark. This is the third open question in NOTES.md.
6. **A thrown-out part isn't forgotten while its backup is kept,** and a later save at its name is
   offered as newer. An original that's left under another hard link *is* forgotten, so its bookmark
   is missing after that link is saved. These are the first two open questions.
7. **Renaming a sorting folder leaves its parts set aside.** Move a bookmarked /scan.pdf to
   /~Sorting/flute.pdf, rename /~Sorting to /Brahms, and create /scan.pdf. That's offered as a newer
   flute.
8. **Two openings with one serial number mistake each other's files.** A horn's bookmark from one
   gave a tuba as the original on the other.

README.md's six limits, which the owner has accepted, behave as it says.

### What else was tried, and was right
- 200,000 random stories of 400 calls, with nested and hidden folders, links, exchanges and sweeps.
  Nothing panicked, each image opened, and reopening changed no answer.
- 100,000 such stories that went on from forged images with right checksums. Nothing panicked.
- 500,000 stories with and without their sweeps. In 105, a bookmark that wasn't forgotten later got
  another answer. Nine short ones were read, and none was counted as a bug, since NOTES.md lets a
  sweep change how the files of forgotten bookmarks are judged.
- 100,000 stories in a plain and in a hidden library. 215 differed, and the shortest of those move
  a part between two scratch names, one of them outside the library. They weren't counted as bugs.
- Sweeps of a million bookmarks on one name, on kept backups and on hard links, each in under a
  second, and 30 seasons of 100,000 parts.
- An image with a 4.3 GB file and a 200 KB name, and README.md's examples in another project.

Names that were chosen to collide in Stet's hash tables still haven't been tried.
