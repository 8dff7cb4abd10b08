// The bytes that travel on the memory stick.
//
//   "carryst1", and then frames:
//     8 bytes    the size of the payload
//     payload    first the header, then whole operations, and in the last frame nothing
//     4 bytes    the CRC-32C of the sizes and payloads so far
//
// An operation is a tag and its fields. Numbers are varints, and each path is front coded against
// the one before. Nothing in a frame is used until its checksum has matched.
import crc
import cursor
import io
import leb128
import ./batch { Batch }
import ./front_coding
import ./layout { Id }
import ./operation { Operation }
import ./store { Digest, plus, short_id }
import ./words { quote }

must only panic explicitly

const magic = "carryst1"

// A frame ends once it has this many bytes.
const frame_size = 1 << 16

// `start_name` is empty if the stream starts from nothing.
pub data Header { start_name: Text, start: Digest, end_name: Text, end: Digest }

pub fn Header.start_label(self) -> Text {
  if @start_name.is_empty() { "an empty tree" } else { label(@start_name, @start) }
}

pub fn Header.end_label(self) -> Text { label(@end_name, @end) }

fn label(name: Str, digest: Digest) -> Text { "{quote(name)} ({short_id(digest)})" }

pub table BadStream | message: Str {
  not_a_stream      | "this isn't a stream"
  cut_short         | "the stream is cut short or damaged"
  damaged           | "the stream is damaged"
}

BadStream is Shown {
  fn text(self) -> Text { @message }
}

// A tag's number is its position here.
type Tag = create | move | link | remove | write | zero | resize

// `ready` has the bytes that haven't been handed over yet, and `size` counts those that have.
pub type Writer {
  pub readonly size: Size = 0,
  ready: List<u8>,
  payload: List<u8> = [],
  last_path: Text = "",
  checksum: u32 = 0,
}

pub fn Writer.new(header: Header) -> Writer {
  var writer = Writer { ready: magic.bytes }
  for (name, digest) in [(header.start_name, header.start), (header.end_name, header.end)] {
    cursor.put_length_prefixed(edit writer.payload, name)
    writer.payload.extend(digest)
  }

  writer.end_frame()
  writer
}

pub fn Writer.put<E>(edit self, operation: Operation, add: fn([u8]) fails E) {
  match operation {
    :create(path, id) => @put_fields(:create, [path], [id.number])
    :move(from, to) => @put_fields(:move, [from, to], [])
    :link(existing, added) => @put_fields(:link, [existing, added], [])
    :remove(path) => @put_fields(:remove, [path], [])
    :write(path, offset, bytes) => {
      @put_fields(:write, [path], [offset, bytes.size])
      @payload.extend(bytes)
    }
    :zero(path, offset, count) => @put_fields(:zero, [path], [offset, count])
    :resize(path, size) => @put_fields(:resize, [path], [size])
  }

  if @payload.size >= frame_size {
    @end_frame()
    @hand_over(add)
  }
}

pub fn Writer.finish<E>(edit self, add: fn([u8]) fails E) {
  if not @payload.is_empty() { @end_frame() }
  @end_frame()
  @hand_over(add)
}

fn Writer.put_fields(edit self, tag: Tag, paths: [Str], numbers: [Size]) {
  @payload.push(u8(Int(tag)))
  for path in paths {
    front_coding.put(edit @payload, path, @last_path)
    @last_path.clear()
    @last_path.add(path)
  }

  for number in numbers { leb128.put(edit @payload, u64(number)) }
}

fn Writer.end_frame(edit self) {
  start = @ready.size
  @ready.put_le64(u64(@payload.size))
  @ready.extend(@payload)
  @checksum = crc.crc32c(@checksum, @ready[start..])
  @ready.put_le32(@checksum)
  @payload.clear()
}

fn Writer.hand_over<E>(edit self, add: fn([u8]) fails E) {
  add(@ready)
  @size = plus(@size, @ready.size)
  @ready.clear()
}

// A stream whose header has been read and checked.
pub type Reader { pub readonly header: Header, frames: Frames }

pub fn Reader.new(take input: io.Reader) -> Reader {
  claim never panics

  _ = input.fill(magic.size)
  if not input.buffered().starts_with(magic) { fail BadStream.not_a_stream }
  input.skip(magic.size)

  var frames = Frames { input }
  header = parse_header(frames.next()) catch cursor.Error { .. } { fail BadStream.damaged }
  Reader { header, frames }
}

// Fails unless the whole stream is sound, and nothing follows it.
pub fn Reader.each_operation<E>(edit self, visit: fn(take Operation) fails E) {
  var last_path = List<u8>()
  loop {
    payload = @frames.next()
    if payload.is_empty() { break }

    var input = cursor.new(payload)
    while not input.is_at_end() {
      operation = parse_operation(edit input, edit last_path) catch cursor.Error { .. } {
        fail BadStream.damaged
      }

      visit(operation)
    }
  }

  if @frames.input.fill(1) > 0 { fail BadStream.damaged }
}

// Passes the operations on in batches. Those that come before any damage are passed on first.
pub fn Reader.each_batch<E>(edit self, visit: fn([Operation]) fails E) {
  var batch = Batch<Operation>()
  @each_operation((take operation) => {
    if batch.add(operation.size(), operation) is some(full) { visit(full) }
  }) catch e {
    visit(batch.take_all())
    fail e
  }

  visit(batch.take_all())
}

type Frames { input: io.Reader, checksum: u32 = 0 }

// Returns the next payload. A false size can't take more memory than the input has bytes.
fn Frames.next(edit self) -> List<u8> {
  claim never panics

  if @input.fill(8) < 8 { fail BadStream.cut_short }
  end = 8 + (Size.of(@input.buffered().load_le64(0)) else fail BadStream.damaged)
  if @input.fill(end + 4) < end + 4 { fail BadStream.cut_short }

  frame = @input.buffered()
  @checksum = crc.crc32c(@checksum, frame[..end])
  if frame.load_le32(end) != @checksum { fail BadStream.damaged }
  payload = copy frame[8..end]
  @input.skip(end + 4)
  payload
}

fn parse_header(payload: [u8]) -> Header {
  claim never panics

  var input = cursor.new(payload)
  header = Header {
    start_name: text(input.length_prefixed()),
    start: store.read_digest(edit input),
    end_name: text(input.length_prefixed()),
    end: store.read_digest(edit input),
  }

  if not input.is_at_end() { fail BadStream.damaged }
  header
}

fn parse_operation(edit input: cursor.Cursor, edit last_path: List<u8>) -> Operation {
  claim never panics

  tag = Tag.all.get(input.u8()) else fail BadStream.damaged
  path = read_path(edit input, edit last_path)
  match tag {
    :create => :create(path, Id { number: input.varint_size() })
    :move => :move(path, read_path(edit input, edit last_path))
    :link => :link(path, read_path(edit input, edit last_path))
    :remove => :remove(path)
    :write => :write(path, input.varint_size(), input.length_prefixed())
    :zero => :zero(path, input.varint_size(), input.varint_size())
    :resize => :resize(path, input.varint_size())
  }
}

fn read_path(edit input: cursor.Cursor, edit last_path: List<u8>) -> Text {
  front_coding.read(edit input, edit last_path)
  text(last_path)
}

fn text(bytes: [u8]) -> Text { bytes.utf8() else fail BadStream.damaged }
