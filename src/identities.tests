test "a record number comes back with a higher reuse counter" {
  var identities = Identities.new()
  first = try identities.issue(1)
  identities.release(first)
  second = try identities.issue(1)
  expect second == FileId { record: first.record, reuse: first.reuse + 1 }
  expect identities.is_live(second) and not identities.is_live(first)
}

test "an id that was never issued isn't live" {
  var identities = Identities.new()
  identities.release(try identities.issue(1))
  expect not identities.is_live(FileId { record: 0, reuse: 1 })
  expect not identities.is_live(FileId { record: 1, reuse: 0 })
}

test "a record is retired when its counter runs out" {
  worn = Record { reuse: last_reuse - 1, is_used: false }
  var identities = Identities { records: [worn], free: [0] }
  last = try identities.issue(1)
  expect last == FileId { record: 0, reuse: last_reuse }
  identities.release(last)
  expect identities.issue(1) == FileId { record: 1, reuse: 0 }
}

test "a record that's used again has its new file's origin" {
  var identities = Identities.new()
  first = try identities.issue(1)
  expect identities.origin(first) == 1
  identities.release(first)
  second = try identities.issue(2)
  expect identities.origin(first) is none and identities.origin(second) == 2
}
