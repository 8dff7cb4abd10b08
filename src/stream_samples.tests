// Streams with sound checksums, and any header and operations.
import ./operation { Operation }
import ./stream { Header, Writer }

pub fn encoded(header: Header, operations: [Operation]) -> List<u8> {
  encoded_by(header, operations.size, at => operations[at])
}

// It holds one operation at a time, since all of them may be far larger than their stream.
pub fn encoded_by(header: Header, count: Int, operation_at: fn(Int) -> Operation) -> List<u8> {
  var writer = Writer.new(header), out = List<u8>()
  for at in 0..count { writer.put(operation_at(at), bytes => out.extend(bytes)) }
  writer.finish(bytes => out.extend(bytes))
  expect writer.size == out.size
  out
}
