import random
import ./model { Pair }

// A refused change leaves the model alone, so this also checks that it leaves the volume alone.
test "after every change, each file has exactly the names that a plain table gives it" (seed: u64) {
  var pair = Pair {}, rng = random.new(seed)
  for _ in 0..150 {
    pair.apply(pair.model.random_change(edit rng))
    for file, id in pair.ids {
      paths = pair.model.paths(file)
      expect pair.volume.paths(id) == paths
      expect pair.volume.has(id) == not paths.is_empty()
      expect paths.all(path => pair.volume.lookup(path) == id)
      expect pair.volume.kind(id) == if paths.is_empty() { none } else { pair.model.kinds[file] }
      if pair.volume.kind(id) == :file { expect pair.volume.read(id) == "{file}".bytes }
    }
  }

  expect Set.of(pair.ids).size == pair.ids.size

  var listed = pair.volume.list(try pair.volume.lookup("/")).map(name => "/{name}")
  for path, file in pair.model.names {
    if pair.model.kinds[file] != :folder { continue }
    for name in pair.volume.list(pair.ids[file]) { listed.push("{path}/{name}") }
  }

  expect listed.sorted() == pair.model.names.keys().sorted()
}
