// Writes the stream that leads from one snapshot to another.
import io
import ./delta
import ./draft
import ./listing
import ./reading { Reader }
import ./stream { Header, Writer }
import ./tree
import ./volume { Volume }

pub data Report {
  operations: Int = 0,
  temporary_names: Int = 0,
  content_bytes: Int = 0,
  stream_bytes: Int = 0,
  blocks_read: Int = 0,
  subtrees_skipped: Int = 0,
}

Report is Shown {
  fn text(self) -> Text {
    """
      operations: {@operations}, temporary names: {@temporary_names}
      bytes: {@stream_bytes}, of which contents: {@content_bytes}
      tree blocks read: {@blocks_read}, shared subtrees skipped: {@subtrees_skipped}
      """
  }
}

// With no `start_name`, the stream starts from an empty tree. With no `out`, it's printed.
pub fn send(edit volume: Volume, start_name: Str?, end_name: Str, out: Path?) -> Report {
  // It never goes through a range of keys, but for the names that look temporary, and for a key
  // that's first in the next node.
  claim never uses Reader.scan except [listing.top_names, Reader.first_keys]

  // It writes no name that the other side would refuse, and finishes no stream that needed one.
  claim before Writer.put(_, operation, _) { not operation.gives_long_name() }
  claim before Writer.finish(_, _) { draft.check_new_name never failed }

  start = if start_name is none { tree.empty } else { volume.root(start_name) }
  end = volume.root(end_name)
  var writer = Writer.new(Header {
    start_name: start_name else "",
    start: start.digest,
    end_name,
    end: end.digest,
  })

  var report = Report {}
  io.save_or_print(out, add => {
    summary = delta.each_operation(edit volume.forest, start, end, operation => {
      draft.check_new_name(operation)
      report.operations += 1
      if operation is :write(_, _, bytes) { report.content_bytes += bytes.size }
      writer.put(operation, add)
    })

    writer.finish(add)
    report.temporary_names = summary.temporary_names
    report.subtrees_skipped = summary.subtrees_skipped
  })

  Report { ..report, stream_bytes: writer.size, blocks_read: volume.forest.nodes_read() }
}
