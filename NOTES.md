# Notes

## Open questions
- **An editor keeps the old version as a backup. Which file wins?** SPEC.md asks both that a
  surviving original wins and that replacement saves are recognized. Here the original wins, under
  its backup name, and the answer offers the saved version beside it as a guess.
- **Is a recognized replacement save a guess?** Here it is, with a label of its own. No volume can
  tell an editor's save from a librarian dropping a different part on top.

## Rules that must always hold
1. A bookmark never mistakes a reused record number for my file.
2. While my file survives under any name, its bookmark finds it, whatever is at its old path.
3. Reverse lookup gives exactly my file's current names, and never scans the volume.
4. Any file that's offered in place of mine is labeled as a guess.
5. My bookmark keeps finding my part through any mix of moves, renames and replacement saves.
6. A damaged bookmark is refused, and isn't taken for some other file's.
7. A change that's refused leaves the volume as it was.

## Other rules
- Names are compared byte for byte, so case matters. Extra slashes in a path are ignored, and a
  path with a NUL, or with `.` or `..` as a name, is refused.
- A folder has one name, and there are no symbolic links. A file and a folder can't replace each
  other or be exchanged, and one is never offered as a guess for the other.
- A rename or an exchange between two names of the same file changes nothing.
- A bookmark follows the saves of the hard link that it was made on. If that name is removed, it
  follows one of the file's other names, unless a save then fills the first.
- Removing a file and creating another under its name isn't a replacement save. The new file is
  guessed by `:last_name`, and isn't followed when it moves.
- A vacant name waits for its save without any time limit, since the volume has no clock.
- A move to a scratch name, over a backup, doesn't count as a save of that backup if the file that
  moves is bookmarked or the backup was set aside from a bookmarked name.
- A record number is retired after 2^32 files have used it. A volume has at most 2^32 records, and
  then refuses to create files. A folder can't have more names than that, and nor can a file.
