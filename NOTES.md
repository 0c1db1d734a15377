# Notes

## Rules that must always hold
1. A bookmark never mistakes a reused record number for my file.
2. While my file survives under any name, its bookmark finds it, whatever is at its old path.
3. Reverse lookup gives exactly my file's current names, and never scans the volume.
4. Any file that's offered in place of mine is labeled as a guess.
5. My bookmark keeps finding my part through any mix of moves, renames and replacement saves.
6. A damaged bookmark is refused, and isn't taken for some other file's.
7. A change that's refused leaves the volume as it was.
8. However I renumber my parts by way of temporary names, each bookmark stays with its own part,
   before and after saves, even when only some of the parts are bookmarked.
9. A part that an editor saves by way of a backup is still followed, whatever the editor calls the
   new file that it writes beside it.
10. Each path that I'm given leads to the file that it's given for.
11. A change never destroys a file of mine that it didn't remove or replace.
12. Resolving my bookmark always ends.
13. Closing my volume and opening it again changes no answer of a bookmark that I made on it, then
    or later.
14. Whichever image I open, however old and however often, a bookmark never calls another file the
    original, and always finds its own file if that's there.
15. A damaged image is refused, and is never opened as some other library.
16. No bytes make opening crash, take time or memory out of proportion to their size, or give a
    volume whose names and reverse lookup disagree.
17. Once I've swept, a part that I threw out costs my images only a few bytes more than if I had
    never bookmarked it.
18. Sweeping never changes my files or their names.
19. A set-aside part's bookmark is never told that another bookmarked part was swapped in for it,
    just because that one was set aside under the same name.
20. An exchange gives the same answers whichever way round I name its two paths.

Rules 5, 8 and 9 hold within the limits in README.md, which the owner has accepted, and rule 19
holds within limit 8. Rule 14 needs each opening to have its own serial number. Rule 17 leaves out
the clues of files that are still bookmarked, which count as the cost of their own bookmarks. Rule
20 doesn't cover the reason for a refusal.

## Other rules

### Files and names
- Names are compared byte for byte, so case matters. Extra slashes in a path are ignored, and a
  path with a NUL, or with `.` or `..` as a name, is refused.
- A folder has one name, and there are no symbolic links.
- A file and a folder can't replace each other or be exchanged, and one is never offered as a guess
  for the other. The refusal is `:is_a_folder` if the file is named first, and `:not_a_folder` if
  the folder is.
- A rename or an exchange between two names of the same file changes nothing.
- A record number is retired after 2^32 files have used it. A volume has at most 2^32 records, and
  then refuses to create files. A folder can't have more names than that, and nor can a file.

### Scratch names
- Of two paths that both show signs of being scratch names, the scratch one is that whose last name
  shows more, or else whose folders do. So for a part named `.1.pdf`, a name that shows no more,
  such as `.2.pdf`, is ordinary. Only the last extension is a sign.
- For a file that arrives at a part's name, the folders that the part was bookmarked in don't count.
  If that makes each file in an exchange look like the other's save, a bookmarked one isn't a save.

### Vacant names
- A vacant name waits for its save without any time limit, since the volume has no clock. A sweep
  ends the wait only for the bookmarks that it forgets.
- A set-aside file waits for a save at each name that it was set aside from, until it comes back or
  one save arrives. If there are more than nine such names, it keeps the first eight and the last.
- Removing a file and creating another under its name isn't a save. The new file is guessed by
  `:last_name`, and isn't followed when it moves.
- A file that's renamed within a folder counts as bookmarked if any bookmark follows the name that
  it leaves, or would if the file came back from being set aside. One that follows another of its
  hard links doesn't count, and nor does one that a returning part has taken back.
- If an editor writes its new file under an ordinary name that another part was set aside from, it's
  that part's save, and stays so when it's renamed. Rule 9 gives way there, since a saved neighbor
  that's renamed makes the same calls.

### Set-aside files
- A set-aside file comes back by a rename or an exchange of the name that it was set aside under.
  Making, renaming or removing its other hard links doesn't bring it back. If it takes back all of
  the bookmarks of the file that it's exchanged with, that one doesn't count as set aside.
- A file that's set aside isn't another's save in these cases. One that was only taken for a part's
  save counts as bookmarked in them, like any saved version, until the part comes back.
  - It's bookmarked and was already set aside, and it moves to a vacant name, even if the part that
    had the name never comes back.
  - It's bookmarked and its move leaves it under a scratch name, which a set-aside part has or had.
    That includes a bookmarked /x.tmp that's moved to /~Sorting/flute.pdf, since trashing /oboe.part
    makes the same calls. It includes that part's own backup only if the part has bookmarks that
    the backup wouldn't take back.
  - It moves to a scratch name, over a backup that was set aside from a bookmarked name.
  - It's bookmarked, and moves over any backup so that its last name gains a sign, as in /last.bak.

### Hard links and last names
- A bookmark follows the saves of the hard link that it was made on. If that name is removed, it
  follows one of the file's other names, unless a save then fills the first. The same goes if the
  name is set aside, as in a trash folder, and then removed or overwritten by another backup.
- If an original has several names, a bookmark that the volume doesn't know is given the bookmarked
  path, and a forgotten one the bookmarked name in the bookmarked folder, if that leads to it.
- A bookmarked part that counts as another's save keeps the name that it left, whether it came by a
  rename or an exchange. That's tried after its last name, and a later bookmark of it has it too.

### Sweeps and stored bytes
- A sweep that finds nothing thrown out changes nothing. Any other also makes each file that has
  lost all of its bookmarks, as to a part that came back, count as never followed or set aside. The
  volume can't tell whose bookmarks those were, so rule 17 needs this.
- An image's checksum is tested first, then its format, then its contents, and the serial number
  last. So bytes that don't end with their checksum, such as a PDF's, are refused as damaged.
- Versions from before images refuse a bookmark as an unknown format if its file was inherited, or
  if it was made after its volume's first image. Earlier versions may refuse an image as damaged if
  a part has been forgotten, or a bookmarked part's last move was another's save.
