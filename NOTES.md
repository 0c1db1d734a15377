# Notes

## Open questions
- **An editor keeps the old version as a backup. Which file wins?** SPEC.md asks both that a
  surviving original wins and that replacement saves are recognized. Here the original wins, under
  its backup name, and the answer offers the saved version beside it as a guess.
- **Is a recognized replacement save a guess?** Here it is, with a label of its own. No volume can
  tell an editor's save from a librarian dropping a different part on top.

## Rules that must always hold
1. A bookmark never mistakes a reused record number for my file.
2. While my file survives under any name, its bookmark finds it, whatever is at its old path.
3. Reverse lookup gives exactly my file's current names, and never scans the volume.
4. Any file that's offered in place of mine is labeled as a guess.
5. My bookmark keeps finding my part through any mix of moves, renames and replacement saves.
6. A damaged bookmark is refused, and isn't taken for some other file's.
7. A change that's refused leaves the volume as it was.
