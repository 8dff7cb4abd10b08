// Replays a stream, and keeps the result as a snapshot.
import ./contents { Contents }
import ./draft { Refusal }
import ./reading
import ./store { Digest, Pointer, short_id }
import ./stream { Header, Reader }
import ./tree
import ./volume { Volume }

must only panic explicitly

pub type NotReplayed = wrong_start(Header, Pointer) | impossible(Refusal) | wrong_end(Header)

NotReplayed is Shown {
  fn text(self) -> Text {
    match self {
      :wrong_start(header, offered) if offered.digest == header.end =>
        "the stream was offered to {header.end_label()}, which is where it ends"
      :wrong_start(header, offered) => {
        offered_id = short_id(offered.digest)
        is_everything = header.start_name.is_empty() and header.start == tree.empty.digest
        advice = if is_everything { ": pass --onto-empty to keep it as a snapshot" } else { "" }
        "the stream starts from {header.start_label()}, but was offered to {offered_id}{advice}"
      }
      :impossible(refusal) => "the stream asks for something impossible: {refusal}"
      :wrong_end(header) => "replaying the stream didn't give {header.end_label()}"
    }
  }
}

// What a stream is offered to.
pub type Onto = working_tree | snapshot(Text) | empty_tree

// The working tree follows a stream that's offered to it. The new snapshot is called `name`, or
// else what the sender called it.
pub fn receive(edit volume: Volume, edit reader: Reader, onto: Onto, name: Str?) {
  // Only a tree with the digest that the sender promised is kept.
  claim before Volume.add_snapshot(_, _, root) { root.digest == (old reader.header).end }
  claim if succeeds and onto is :working_tree {
    volume.head.working.digest == (old reader.header).end
  }

  // If it succeeds, that tree has been given the name that was asked for.
  claim if succeeds {
    any Volume.add_snapshot(_, given, _) returned _ {
      given == (name else (old reader.header).end_name)
    }
  }

  // Nothing is written unless what the stream was offered to has the digest that it starts from.
  claim never uses files except [files.read, replay, Volume.add_snapshot]
  claim before replay(_, base, _) {
    base.digest == (old reader.header).start and was_offered(onto, base.digest)
  }

  claim before Volume.add_snapshot(_, _, _) { was_offered(onto, (old reader.header).start) }
  claim if succeeds { was_offered(onto, (old reader.header).start) }

  // Work in the working tree is replaced only if it's just what the stream starts from.
  claim volume.head.working == old volume.head.working
    or (onto is :working_tree and (old volume.head.working).digest == (old reader.header).start)

  // The only range of keys that it goes through is that of the blocks which it drops.
  claim never uses reading.Reader.scan except [Contents.finish]

  snapshot_name: Text = name else reader.header.end_name
  volume.check_name(snapshot_name, reader.header.end)
  start = match onto {
    :working_tree => volume.root(none)
    :snapshot(start_name) => volume.root(start_name)
    :empty_tree => tree.empty
  }

  if start.digest != reader.header.start { fail NotReplayed.wrong_start(reader.header, start) }

  end = replay(edit volume, start, edit reader)
  volume.add_snapshot(snapshot_name, end)
  if onto is :working_tree { volume.set_working(end) }
}

// Whether the tree that `onto` names was found to have this digest.
spec fn was_offered(onto: Onto, digest: Digest) -> Bool {
  match onto {
    :working_tree => was_found(none, digest)
    :snapshot(name) => was_found(name, digest)
    :empty_tree => digest == tree.empty.digest
  }
}

spec fn was_found(name: Str?, digest: Digest) -> Bool {
  any Volume.root(_, asked) returned root { asked == name and root.digest == digest }
}

// Returns the root of the tree that the stream leads to.
fn replay(edit volume: Volume, start: Pointer, edit reader: Reader) -> Pointer {
  claim if succeeds { result.digest == (old reader.header).end }
  claim volume.head.working == old volume.head.working

  header = copy reader.header
  var draft = volume.draft(start)
  reader.each_batch(
    operations => draft.apply(edit volume.forest, operations)
  ) catch Refusal(refusal) {
    fail NotReplayed.impossible(refusal)
  }

  end = volume.keep(draft)
  if end.digest != header.end { fail NotReplayed.wrong_end(header) }
  end
}
