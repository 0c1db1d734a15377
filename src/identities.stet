// Hands out file identities. A record number is used again once its file is gone, but always with
// a higher reuse counter, so no identity is ever issued twice.
//
// Two volumes can give one id to different files, so each file also has an origin, which is the
// serial number of the volume that created it. The two together name it on any volume.
import bytes { Bytes }

// Names one file for as long as it exists, on the volume that issued it.
pub data FileId { record: u32, reuse: u32 }

pub FileId is Bytes

FileId is Shown {
  fn text(self) -> Text { "{@record}.{@reuse}" }
}

// A record whose counter reaches this is retired, since wrapping around would revive old ids.
const last_reuse: u32 = 0xffff_ffff

// `origin` means nothing while the record isn't used.
type Record { reuse: u32, is_used: Bool, origin: u64 = 0 }

// The records are kept apart from the files, so that checking an id reads only sixteen bytes.
pub type Identities { records: List<Record> = [], free: List<u32> = [] }
  claim every number in @free {
    number < @records.size and not @records[number].is_used and @records[number].reuse < last_reuse
  }
  claim every later in 0..@free.size {
    every earlier in 0..later { @free[earlier] != @free[later] }
  }

pub fn Identities.new() -> Identities {
  claim every id: FileId { not result.was_issued(id) }

  Identities {}
}

// Whether the file with this identity still exists.
pub fn Identities.is_live(self, id: FileId) -> Bool {
  claim if result { @was_issued(id) }

  @records.get(id.record) is some(record) and record.is_used and record.reuse == id.reuse
}

// The file that's using a record number, if any is.
pub fn Identities.user_of(self, number: Int) -> FileId? {
  claim every id: FileId { (result == id) == (id.record == number and @is_live(id)) }

  record = try @records.get(number)
  if record.is_used { FileId { record: try u32.of(number), reuse: record.reuse } } else { none }
}

pub fn Identities.record_count(self) -> Size { @records.size }

// Returns none once the file is gone.
pub fn Identities.origin(self, id: FileId) -> u64? {
  if @is_live(id) { @records[id.record].origin } else { none }
}

// Returns an identity that was never issued before, or none if the record numbers have run out.
pub fn Identities.issue(edit self, origin: u64) -> FileId? {
  claim (result is none) == (old @free.size == 0 and old @records.size >= 1 << 32)
  claim if result is some(id) { @is_live(id) and not (old self).was_issued(id) }
  claim every id: FileId {
    result == id
      or (@is_live(id) == (old self).is_live(id) and @was_issued(id) == (old self).was_issued(id))
  }

  claim every id: FileId {
    @origin(id) == if result == id { origin } else { (old self).origin(id) }
  }

  if @free.pop() is some(number) {
    reuse = @records[number].reuse + 1
    @records[number] = Record { reuse, is_used: true, origin }
    return FileId { record: number, reuse }
  }

  number = try u32.of(@records.size)
  @records.push(Record { reuse: 0, is_used: true, origin })
  FileId { record: number, reuse: 0 }
}

// Ends an identity for good, and frees its record number.
pub fn Identities.release(edit self, released: FileId) {
  require @is_live(released)

  claim every id: FileId { @is_live(id) == ((old self).is_live(id) and id != released) }
  claim every id: FileId { @was_issued(id) == (old self).was_issued(id) }
  claim every id: FileId { id == released or @origin(id) == (old self).origin(id) }

  @records[released.record].is_used = false
  if released.reuse < last_reuse { @free.push(released.record) }
}

// `free` keeps its order, so that an opening gives out the ids that its volume would have.
pub data IdentitiesImage { records: List<RecordImage>, free: List<u32> }

// An unused record has no origin. It's kept as bytes, since a number's size in an image depends on
// its value, and then one opening could make every later file cost more.
pub data RecordImage { reuse: u32, origin: [u8; 8]? }

pub fn Identities.image(self) -> IdentitiesImage {
  claim @is_kept_in(result)

  IdentitiesImage { records: @records.map(record => record.image()), free: @free }
}

// Returns none if the free list could give out an identity twice.
pub fn Identities.open(take image: IdentitiesImage) -> Identities? {
  claim every closed: Identities {
    if closed.is_kept_in(image) and result is some(opened) { opened.matches(closed) }
  }

  records = image.records.map(record => Record.open(record))
  var is_listed = List.filled(records.size, false)
  for number in image.free {
    record = try records.get(number)
    if record.is_used or record.reuse == last_reuse or is_listed[number] { return none }
    is_listed[number] = true
  }

  Identities { records, free: image.free }
}

fn Record.image(self) -> RecordImage {
  claim @is_kept_in(result)

  RecordImage { reuse: @reuse, origin: if @is_used { @origin.be_bytes() } else { none } }
}

fn Record.open(image: RecordImage) -> Record {
  origin = image.origin else return Record { reuse: image.reuse, is_used: false }
  Record { reuse: image.reuse, is_used: true, origin: origin.load_be64(0) }
}

// Whether this identity has ever belonged to a file.
pub spec fn Identities.was_issued(self, id: FileId) -> Bool {
  id.record < @records.size and id.reuse <= @records[id.record].reuse
}

// Whether this identity belonged to a file that's gone.
pub spec fn Identities.has_ended(self, id: FileId) -> Bool { @was_issued(id) and not @is_live(id) }

// Whether the same identities have been issued, and the same files exist.
pub spec fn Identities.matches(self, other: Identities) -> Bool {
  every id: FileId {
    @was_issued(id) == other.was_issued(id)
      and @is_live(id) == other.is_live(id)
      and @origin(id) == other.origin(id)
  }
}

pub spec fn Identities.is_kept_in(self, image: IdentitiesImage) -> Bool {
  image.records.size == @records.size
    and every number, record in @records { record.is_kept_in(image.records[number]) }
}

spec fn Record.is_kept_in(self, image: RecordImage) -> Bool {
  image.reuse == @reuse
    and (image.origin is not none) == @is_used
    and if image.origin is some(origin) { origin.load_be64(0) == @origin }
}
