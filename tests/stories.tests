// Each story is played twice, and once with the volume reopened after each step.
import bookmarks { Bookmark, Volume }
import ./helpers { answer, reopen }
import ./model { Change, make }

pub data Story { volume: Volume = Volume.new(1), is_reopened: Bool }

pub fn Story.new(folders: [Str]) -> Story {
  var story = Story { is_reopened: each(false, true) }
  for folder in folders { story.play([:create_folder(folder)]) }
  story
}

pub fn Story.end_step(edit self) {
  if @is_reopened { reopen(edit @volume) }
}

pub fn Story.play(edit self, changes: [Change]) {
  for change in changes {
    make(edit @volume, change)
    @end_step()
  }
}

pub fn Story.bookmark(edit self, path: Str) -> Bookmark {
  stored = @volume.bookmark(path).to_bytes()
  @end_step()
  Bookmark.from_bytes(stored)
}

pub fn Story.add_part(edit self, path: Str) -> Bookmark {
  @play([:create_file(path)])
  @bookmark(path)
}

pub fn Story.save(edit self, path: Str) { @play([:create_file("/x.tmp"), :rename("/x.tmp", path)]) }

pub fn Story.sweep(edit self) {
  @volume.sweep()
  @end_step()
}

pub fn Story.answer(self, mark: Bookmark) -> Text { answer(@volume, mark) }
