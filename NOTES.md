# Notes

## Open questions
- Is a set-aside part still set aside, for rule 19, once it's been saved there by a backup, a
  removal or an exchange? It's taken not to be, since the new version counts as created there. So a
  part that's moved over it can be its save, as in limit 8 of README.md.
- Does rule 20 cover why an exchange is refused? It's taken not to, so that's as it was. Exchanging
  a file and a folder fails with `:is_a_folder` one way round, and `:not_a_folder` the other.

## Rules that must always hold
1. A bookmark never mistakes a reused record number for my file.
2. While my file survives under any name, its bookmark finds it, whatever is at its old path.
3. Reverse lookup gives exactly my file's current names, and never scans the volume.
4. Any file that's offered in place of mine is labeled as a guess.
5. My bookmark keeps finding my part through any mix of moves, renames and replacement saves.
6. A damaged bookmark is refused, and isn't taken for some other file's.
7. A change that's refused leaves the volume as it was.
8. However I renumber my parts by way of temporary names, each bookmark stays with its own part,
   before and after saves, even when only some of the parts are bookmarked.
9. A part that an editor saves by way of a backup is still followed, whatever the editor calls the
   new file that it writes beside it.
10. Each path that I'm given leads to the file that it's given for.
11. A change never destroys a file of mine that it didn't remove or replace.
12. Resolving my bookmark always ends.
13. Closing my volume and opening it again changes no answer of a bookmark that I made on it, then
    or later.
14. Whichever image I open, however old and however often, a bookmark never calls another file the
    original, and always finds its own file if that's there.
15. A damaged image is refused, and is never opened as some other library.
16. No bytes make opening crash, take time or memory out of proportion to their size, or give a
    volume whose names and reverse lookup disagree.
17. Once I've swept, a part that I threw out costs my images only a few bytes more than if I had
    never bookmarked it.
18. Sweeping never changes my files or their names.
19. A set-aside part's bookmark is never told that another bookmarked part was swapped in for it,
    just because that one was set aside under the same name.
20. An exchange gives the same answers whichever way round I name its two paths.

Rules 5, 8 and 9 hold within the limits in README.md, which the owner has accepted. Rule 14 needs
each opening to have its own serial number. Rule 17 leaves out the clues of files that are still
bookmarked, which count as the cost of their own bookmarks.

## Other rules
- Names are compared byte for byte, so case matters. Extra slashes in a path are ignored, and a
  path with a NUL, or with `.` or `..` as a name, is refused.
- A folder has one name, and there are no symbolic links. A file and a folder can't replace each
  other or be exchanged, and one is never offered as a guess for the other.
- A rename or an exchange between two names of the same file changes nothing.
- A file that loses all of its bookmarks to a part that comes back by an exchange with it doesn't
  count as set aside.
- A bookmark follows the saves of the hard link that it was made on. If that name is removed, it
  follows one of the file's other names, unless a save then fills the first. The same goes if the
  name is set aside, as in a trash folder, and then removed or overwritten by another backup.
- Removing a file and creating another under its name isn't a replacement save. The new file is
  guessed by `:last_name`, and isn't followed when it moves.
- A bookmarked part that counts as another's save keeps the name that it left, whether it came by a
  rename or an exchange. That's tried after its last name, and a later bookmark of it has it too.
- A vacant name waits for its save without any time limit, since the volume has no clock. A sweep
  ends the wait for the bookmarks that it forgets, and the name goes on waiting for any others.
- A set-aside file waits for a save at each name that it was set aside from, until it comes back or
  one save arrives. If there are more than nine such names, it keeps the first eight and the last.
- A bookmarked file that's been set aside is never a save for a vacant name that it moves to, even
  if the part that had the name never comes back.
- A file that's renamed within a folder counts as bookmarked if any bookmark follows the name that
  it leaves, or would if the file came back from being set aside. One that follows another of its
  hard links doesn't count, and nor does one that a returning part has taken back.
- A file that was taken for a save is followed like any saved version. So if it's set aside before
  the part comes back, it isn't a save of a removed name, or of one in another folder, that it moves
  to next.
- If an editor writes its new file under an ordinary name that another part was set aside from, it's
  that part's save, and stays so when it's renamed. Rule 9 gives way there, since a saved neighbor
  that's renamed makes the same calls.
- Of two paths that both show signs of being scratch names, the scratch one is that whose last name
  shows more, or else whose folders do. For a file that arrives at a part's name, the folders that
  the part was bookmarked in don't count. If that makes each file in an exchange look like the
  other's save, as between two hidden libraries, a bookmarked one isn't a save.
- A move to a scratch name, over a backup, doesn't count as a save of that backup if the backup was
  set aside from a bookmarked name, or if the file that moves is bookmarked and its last name gains
  a sign, as in /last.bak.
- A bookmarked file that's under a scratch name after its move is never a save of a set-aside part
  that has or had that name. That includes a bookmarked /x.tmp that's moved to /~Sorting/flute.pdf,
  since trashing /oboe.part makes the same calls. It includes that part's own backup only if the
  part has bookmarks that the backup wouldn't take back.
- A set-aside file comes back by a rename or an exchange of the name that it was set aside under.
  Making, renaming or removing its other hard links doesn't bring it back.
- If a part's own name is a scratch name, as `.1.pdf` is, any name that shows no more signs of being
  one, such as `.2.pdf`, is ordinary for it. Only the last extension is a sign, so `oboe.part.bak`
  isn't taken for a backup of `oboe.part`.
- A record number is retired after 2^32 files have used it. A volume has at most 2^32 records, and
  then refuses to create files. A folder can't have more names than that, and nor can a file.
- An image's checksum is tested first, then its format, then its contents, and the serial number
  last. So bytes that don't end with their checksum, such as a PDF's, are refused as damaged, and a
  stored bookmark is refused as an unknown format.
- If an image doesn't know a bookmark, and its file has several names, the answer gives the
  bookmarked path if that still leads to the file.
- A bookmark of a file that its volume created, made before that volume's first image, is stored in
  the same bytes as before there were images. Earlier versions call any other an unknown format.
- A sweep that finds nothing thrown out changes nothing. Any other also makes each file that has
  lost all of its bookmarks, as to a part that came back, count as never followed or set aside. The
  volume can't tell whose bookmarks those were, so rule 17 needs this.
- If a forgotten bookmark's original survives under several names, the answer gives the bookmarked
  name in the bookmarked folder if that leads to it.
- An image is stored in the same bytes as before there were sweeps, unless a part has been
  forgotten, or a bookmarked part's last move was another's save. Earlier versions may refuse those
  as damaged.
