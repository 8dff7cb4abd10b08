import system { FakeDisk }
import ./stream_samples { encoded }

with Fs, Disk, FileInfo, FileControl = FakeDisk.new()

const header = Header { start_name: "a", start: [1; 32], end_name: "b", end: [2; 32] }

fn decoded(bytes: [u8]) -> (Header, List<Operation>) {
  Fs.files["stream"] = bytes
  var reader = Reader.new(io.reader("stream")), operations = List<Operation>()
  reader.each_operation(operation => operations.push(operation))
  (reader.header, operations)
}

test "a stream reads back" (first: Header, operations: List<Operation>) {
  expect decoded(encoded(first, operations)) == (first, operations)
}

test "operations are written as the format says" {
  bytes = encoded(header, [:move("d/a", "d/b"), :write("d/b", 300, [9])])
  payload = bytes[8 + (8 + 68 + 4) + 8..bytes.size - 4 - 12]
  expect payload == [1, 0, 3, 'd', '/', 'a', 2, 1, 'b', 4, 3, 0, 0xac, 2, 1, 9]
}

test "a stream that's changed, cut short or added to is refused" {
  bytes = encoded(header, [:create("a", Id { number: 4 }), :write("a", 0, "text".bytes)])
  for at in 0..bytes.size {
    var changed = copy bytes
    changed[at] ^= 0x10
    expect decoded(changed) fails BadStream(_)
    expect decoded(bytes[..at]) fails BadStream(_)
  }

  expect decoded(bytes + [0]) fails BadStream.damaged
}

test "a long stream has many frames, and none can be left out" {
  operations = List.filled(3, Operation.write("a", 0, List.filled(frame_size, u8(5))))
  bytes = encoded(header, operations)
  expect decoded(bytes).1 == operations

  second = 8 + (8 + 68 + 4)
  third = second + 8 + Int(bytes.load_le64(second)) + 4
  expect decoded(bytes[..second] + bytes[third..]) fails BadStream.damaged
}

test "nonsense under a sound checksum is read or refused" (payload: List<u8>) {
  var writer = Writer.new(header), out = List<u8>()
  writer.payload = payload
  writer.finish(bytes => out.extend(bytes))
  (first, _) = decoded(out) catch BadStream.damaged { return }
  expect first == header
}
