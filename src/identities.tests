test "a record number comes back with a higher reuse counter" {
  var identities = Identities.new()
  first = try identities.issue(1)
  identities.release(first)
  second = try identities.issue(1)
  expect second == FileId { record: first.record, reuse: first.reuse + 1 }
  expect identities.is_live(second) and not identities.is_live(first)
}

test "an id that was never issued isn't live" {
  var identities = Identities.new()
  identities.release(try identities.issue(1))
  expect not identities.is_live(FileId { record: 0, reuse: 1 })
  expect not identities.is_live(FileId { record: 1, reuse: 0 })
}

test "a record is retired when its counter runs out" {
  worn = Record { reuse: last_reuse - 1, is_used: false }
  var identities = Identities { records: [worn], free: [0] }
  last = try identities.issue(1)
  expect last == FileId { record: 0, reuse: last_reuse }
  identities.release(last)
  expect identities.issue(1) == FileId { record: 1, reuse: 0 }
}

test "a record that's used again has its new file's origin" {
  var identities = Identities.new()
  first = try identities.issue(1)
  expect identities.origin(first) == 1
  identities.release(first)
  second = try identities.issue(2)
  expect identities.origin(first) is none and identities.origin(second) == 2
}

test "an opening gives out the same ids as its volume" {
  var identities = Identities.new(), ids = List<FileId>()
  for origin in 0..4 { ids.push(try identities.issue(u64(origin))) }
  for at in [2, 0, 3] { identities.release(ids[at]) }
  var opened = try Identities.open(identities.image())
  expect ids.map(id => opened.origin(id)) == [none, 1, none, none]
  for _ in 0..4 { expect opened.issue(9) == identities.issue(9) }
}

test "a free record can't be used, retired, missing or listed twice" {
  records: List<RecordImage> = [
    RecordImage { reuse: 0, origin: none },
    RecordImage { reuse: 0, origin: [0; 8] },
    RecordImage { reuse: last_reuse, origin: none },
  ]

  expect Identities.open(IdentitiesImage { records, free: [0] }) is not none
  expect Identities.open(IdentitiesImage { records, free: [0, u32(each(0..4))] }) is none
}
