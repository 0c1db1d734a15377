// A plain version of a volume, and random changes to make to both it and the real one. The plain
// version is a table of whole paths, whose files are numbered 0, 1, 2 and so on with no reuse.
import bookmarks { FileId, Kind, Volume }
import random { Rng }

pub type Change =
  | create_file(Text)
  | create_folder(Text)
  | link(Text, Text)
  | rename(Text, Text)
  | exchange(Text, Text)
  | remove(Text)
  | remove_all(Text)

// Makes a change on a volume alone.
pub fn make(edit volume: Volume, change: Change) {
  match change {
    :create_file(path) => volume.create_file(path, "")
    :create_folder(path) => volume.create_folder(path)
    :link(existing, path) => volume.link(existing, path)
    :rename(source, target) => volume.rename(source, target)
    :exchange(one, other) => volume.exchange(one, other)
    :remove(path) => volume.remove(path)
    :remove_all(path) => volume.remove_all(path)
  }
}

pub data Model { names: Map<Text, Int> = Map(), kinds: List<Kind> = [] }

pub fn Model.paths(self, file: Int) -> List<Text> {
  @names.filter((_, named) => named == file).keys().sorted()
}

fn Model.kind(self, path: Str) -> Kind? { @kinds[try @names.get(path)] }

fn Model.has_parent(self, path: Str) -> Bool {
  parent = path.cut_last('/').0
  parent == "" or @kind(parent) == :folder
}

fn Model.is_vacant(self, path: Str) -> Bool { @has_parent(path) and not @names.has(path) }

fn Model.has_children(self, path: Str) -> Bool { @names.any((name, _) => is_under(name, path)) }

fn is_under(path: Str, folder: Str) -> Bool { path.starts_with("{folder}/") }

fn moved(path: Str, source: Str, target: Str) -> Text? {
  if path == source or is_under(path, source) { "{target}{path[source.size..]}" } else { none }
}

fn Model.allows(self, change: Change) -> Bool {
  match change {
    :create_file(path) | :create_folder(path) => @is_vacant(path)
    :link(existing, path) => @kind(existing) == :file and @is_vacant(path)
    :rename(source, target) => @names.has(source)
      and not is_under(target, source)
      and (source == target
        or @is_vacant(target)
        or (@kind(source) == @kind(target) and not @has_children(target)))
    :exchange(one, other) => @names.has(one)
      and @kind(one) == @kind(other)
      and not is_under(one, other)
      and not is_under(other, one)
    :remove(path) => @names.has(path) and not @has_children(path)
    :remove_all(path) => @names.has(path)
  }
}

fn Model.apply(edit self, change: Change) {
  match change {
    :create_file(path) => @create(path, :file)
    :create_folder(path) => @create(path, :folder)
    :link(existing, path) => @names[path] = @names[existing]
    :rename(source, target) => if @names.get(source) != @names.get(target) {
      @names.swap_remove(target)
      @names =
        Map.of_pairs(@names.map((path, file) => (moved(path, source, target) else path, file)))
    }
    :exchange(one, other) => {
      @names = Map.of_pairs(@names.map((path, file) => {
        (moved(path, one, other) else moved(path, other, one) else path, file)
      }))
    }
    :remove(top) | :remove_all(top) =>
      @names.retain((path, _) => path != top and not is_under(path, top))
  }
}

fn Model.create(edit self, path: Str, kind: Kind) {
  @names[path] = @kinds.size
  @kinds.push(kind)
}

// `ids` has the real identity of each of the model's files, including those that are gone.
pub data Pair { volume: Volume = Volume.new(1), model: Model = Model {}, ids: List<FileId> = [] }

// Makes the change on both sides, which have to agree on whether it's allowed.
pub fn Pair.apply(edit self, change: Change) {
  is_allowed = @model.allows(change)
  expect @change_volume(change) == is_allowed
  if is_allowed { @model.apply(change) }
}

fn Pair.change_volume(edit self, change: Change) -> Bool {
  {
    match change {
      :create_file(path) => @ids.push(@volume.create_file(path, "{@ids.size}"))
      :create_folder(path) => @ids.push(@volume.create_folder(path))
      :link(existing, path) => @volume.link(existing, path)
      :rename(source, target) => @volume.rename(source, target)
      :exchange(one, other) => @volume.exchange(one, other)
      :remove(path) => @volume.remove(path)
      :remove_all(path) => @volume.remove_all(path)
    }
  } catch _ {
    return false
  }

  true
}

// Most paths exist or are beside one that does, and there are few names, so changes often collide.
pub fn Model.random_path(self, edit rng: Rng) -> Text {
  known = rng.choice(@names.keys()) else ""
  name = ["a", "b", "é", "a~", ".b.tmp"][rng.below(5)]
  match rng.below(4) {
    0 | 1 if known != "" => known
    2 => "{known.cut_last('/').0}/{name}"
    else => "{known}/{name}"
  }
}

pub fn Model.random_change(self, edit rng: Rng) -> Change {
  one = @random_path(edit rng)
  other = @random_path(edit rng)
  match rng.below(24) {
    0..=5 => :create_file(one)
    6..=9 => :create_folder(one)
    10..=13 => :link(one, other)
    14..=18 => :rename(one, other)
    19..=20 => :exchange(one, other)
    21..=22 => :remove(one)
    else => :remove_all(one)
  }
}
