# Notes

## Open questions about the spec
- **How do files get into a simulated volume?** The spec doesn't say. A volume is one ordinary file,
  filled by `edit` scripts and `put`. Nothing copies a real folder in or out.
- **Which links?** Both kinds are carried: hard links, and symbolic links, which are never followed.
- **What is a stream offered to?** The receiving volume's working tree, or a snapshot named by
  `--onto`. It has to hold the same files as the starting snapshot, with the same identities. So two
  volumes that were filled separately may look alike and still refuse each other's streams.

## Rules that must always hold
1. Replaying a stream on its starting snapshot gives me the later one's names, links and bytes exactly.
2. A file that I only moved, or gave another name, sends none of its contents.
3. A stream offered to the wrong starting snapshot is refused before anything changes.
4. A damaged stream, a bad script, a crash or a full disk never leaves my volume half changed.
5. A snapshot never changes once I've taken it, and work that's in no snapshot is never dropped
   unless I ask.
6. Sending and receiving take work that grows with my change, and not with my volume.
7. A temporary name is used only when the moves are stuck in a circle, and none is left behind.
