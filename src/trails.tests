import ./followers { height, token_count }
import ./tree { root }

fn file(number: Int) -> FileId { FileId { record: u32(number), reuse: 0 } }

const part = Place { folder: root, name: "part" }
const draft = Place { folder: root, name: "draft" }

test "saving and bookmarking again and again needs no more memory" {
  var trails = Trails.new()
  for version in 1..1000 {
    expect trails.follow(file(version), :file, part) == 0
    trails.renamed(draft, Arrival { file: file(version + 1), kind: :file, place: part }, :level)
  }

  expect trails.slots.size == 1 and trails.named.size == 1
  expect token_count(trails.followers) == 1
  expect trails.get(0)?.file == file(1000) and trails.get(1) is none
}

test "joining many trails doesn't make a long chain" {
  var trails = Trails.new()
  _ = trails.follow(file(1), :file, part)
  for version in 2..1000 {
    _ = trails.follow(file(version), :file, draft)
    trails.renamed(draft, Arrival { file: file(version), kind: :file, place: part }, :level)
  }

  expect height(trails.followers) <= 30 and trails.slots.size == 2
}
