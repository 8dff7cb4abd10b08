// Importing and exporting real folders.
import server/scenarios { CommandResult, read_file, read_file_bytes, run_command, write_file }
import ./tool { carry, refusal, refused, with_tool }

// The real folders `one` and `two`, of which the second is the first after a day's work.
fn write_real_folders() {
  for (path, text) in [
    ("one/doc/x", "x-ray\n"),
    ("one/doc/y", "yoke\n"),
    ("one/notes", "hello\n"),
    ("one/src/a.c", "alpha\n"),
    ("one/src/b.c", "beta\n"),
    ("two/manual/x", "x-ray\n"),
    ("two/manual/y", "yoke\n"),
    ("two/new", "n\n"),
    ("two/notes", "hello!\n"),
    ("two/src/a.c", "beta\n"),
    ("two/src/b.c", "alpha\n"),
  ] {
    write_file(path, text)
  }
}

// Creates the volume `v`, whose snapshot `mon` has `one` and whose working tree has `two`.
fn import_real_folders() {
  write_real_folders()
  for arguments in ["init v", "import v one", "snapshot v mon", "import v two"] {
    expect run_command(arguments) == CommandResult {}
  }
}

test "an import works out what was moved, edited and added" with scenarios {
  with_tool(() => {
    import_real_folders()
    expect carry("list v") == """
      #1 folder 2 manual
      #2 file 6 manual/x
      #3 file 5 manual/y
      #8 file 2 new
      #4 file 7 notes
      #5 folder 2 src
      #7 file 5 src/a.c
      #6 file 6 src/b.c

      """
  })
}

test "an import needs --discard only to change work that's in no snapshot" with scenarios {
  with_tool(() => {
    write_real_folders()
    _ = carry("init v")
    _ = carry("import v two")
    _ = carry("import v two")
    expect refused("v", "import v one")
      == "carry: the working tree is in no snapshot: take one, or pass --discard\n"

    _ = carry("import v one --discard")
    expect carry("cat v notes") == "hello\n"
  })
}

test "an import refuses the volume's own file, and reports a missing folder" with scenarios {
  with_tool(() => {
    _ = carry("init v")
    expect refused("v", "import v .") == "carry: v: it's the volume's own file\n"
    expect run_command("import v one") == refusal(`"one": no such file or folder`, 2)
    write_file("file", "text")
    expect run_command("import v file").exit_code == 2
  })
}

test "an export refuses my own work, and brings a folder up to date" with scenarios {
  with_tool(() => {
    import_real_folders()
    volume = read_file_bytes("v")
    expect run_command("export v two -s mon")
      == refusal("notes: neither tree has it like this, so the export would touch your own work")
    expect run_command("export v one --from tue") == refusal("there's no snapshot named tue")
    expect run_command("export v one/notes").exit_code == 2

    expect run_command("export v one --from mon") == CommandResult {}
    expect run_command("export v new/three") == CommandResult {}
    expect read_file("one/src/a.c") == "beta\n" and read_file("new/three/manual/y") == "yoke\n"
    expect read_file_bytes("v") == volume

    // The working tree is in no snapshot, so these would be refused if they changed it.
    expect run_command("import v one") == CommandResult {}
    expect run_command("import v new/three") == CommandResult {}
  })
}
