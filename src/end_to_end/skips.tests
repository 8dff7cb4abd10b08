// Importing and exporting with `--skip`.
import server/scenarios { CommandResult, read_file, run_command, write_file }
import ./tool { carry, refusal, refused, seen, with_tool }

// The folders `w` and `x` differ only in their build products.
fn write_built_folders() {
  for top in ["w", "x"] {
    for (path, text) in [
      ("a.c", "int a;\n"),
      ("lib/b.c", "int b;\n"),
      ("lib/b.out", "o\n"),
      ("rebuild", "r\n"),
    ] {
      write_file("{top}/{path}", text)
    }
  }

  for (path, text) in [
    ("w/a.o", "obj\n"),
    ("w/build/log", "log\n"),
    ("w/lib/build", "script\n"),
    ("w/out/b.o", "obj b\n"),
    ("x/.o", "dot\n"),
    ("x/build/deep/c.c", "int c;\n"),
    ("x/out/c.o/d", "d\n"),
  ] {
    write_file(path, text)
  }
}

const sources = """
  #1 file 7 a.c
  #2 folder 2 lib
  #3 file 7 lib/b.c
  #4 file 2 lib/b.out
  #5 folder 0 out
  #6 file 2 rebuild

  """

test "an import leaves out what's skipped, and doesn't remember to" with scenarios {
  with_tool(() => {
    write_built_folders()
    _ = carry("init v")
    for top in ["w", "x"] {
      expect run_command("import v {top} --skip build --skip *.o") == CommandResult {}
      expect carry("list v") == sources
    }

    expect run_command("import v w --discard") == CommandResult {}
    expect carry("cat v build/log") == "log\n"

    // What the working tree already has goes like anything else, so it has to be asked for.
    expect refused("v", "import v w --skip build --skip *.o").contains("--discard")
    _ = carry("import v w --skip build --skip *.o --discard")
    expect carry("list v") == sources
  })
}

test "an export passes over what's skipped, in the tree and in the folder" with scenarios {
  with_tool(() => {
    write_built_folders()
    write_file("far/a.o", "my obj\n")
    _ = carry("init v")
    _ = carry("import v w")
    expect refused("v", "export v far").contains("a.o")
    expect run_command("export v far --skip *.o") == CommandResult {}
    expect seen("far").filter(each => each.path != "a.o")
      == seen("w").filter(each => not each.path.ends_with(".o"))
    expect read_file("far/a.o") == "my obj\n"
  })
}

test "a package that's renamed leaves its build products behind, and the volume among them"
    with scenarios {
  with_tool(() => {
    write_file("far/pkg/__pycache__/a.pyc", "built")
    inside = "far/pkg/__pycache__/v"
    for volume in ["v", inside] {
      _ = carry("init {volume}")
      _ = carry("edit {volume}", "mkdir pkg\ncreate pkg/a.py text")
      _ = carry("snapshot {volume} mon")
      _ = carry("edit {volume}", "move pkg renamed")
    }

    before = seen("far")
    expect refused("v", "export v far --from mon").contains("pkg/__pycache__")
    expect seen("far") == before

    _ = carry("export {inside} far --from mon --skip __pycache__")
    expect seen("far").filter(each => not each.path.starts_with("renamed")) == before
    expect read_file("far/renamed/a.py") == "text"
  })
}

test "an export leaves my skipped files in their folder, or is refused if it needs the place"
    with scenarios {
  with_tool(() => {
    for top in ["one", "far", "blocked"] {
      write_file("{top}/app/main.py", "print(1)\n")
      write_file("{top}/lib/x", "x\n")
    }

    for (path, text) in [
      ("two/service/main.py", "print(1)\n"),
      ("two/lib", "library\n"),
      ("far/app/.env", "KEY=1\n"),
      ("far/app/obj/a.o", "obj\n"),
      ("blocked/lib/.env", "KEY=2\n"),
    ] {
      write_file(path, text)
    }

    for arguments in ["init v", "import v one", "snapshot v one", "import v two"] {
      expect run_command(arguments) == CommandResult {}
    }

    before = seen("blocked")
    expect run_command("export v blocked --from one --skip .env")
      == refusal("lib: it holds skipped items, so a file or a link can't take its place")
    expect seen("blocked") == before

    expect run_command("export v far --from one --skip .env --skip *.o")
      == CommandResult { stderr: "carry: app: kept, since it holds skipped items\n" }
    expect run_command("import v far --discard") == CommandResult {}
    expect carry("list v") == """
      #6 folder 2 app
      #7 file 6 app/.env
      #8 folder 1 app/obj
      #9 file 4 app/obj/a.o
      #5 file 8 lib
      #1 folder 1 service
      #2 file 9 service/main.py

      """
  })
}

test "a pattern isn't tried on FOLDER, and may match the volume or begin with a dash"
    with scenarios {
  with_tool(() => {
    write_file("work/plan", "one\nthree\n")
    write_file("work/-x", "built")
    _ = carry("init work/work")
    _ = carry("import work/work work --skip work --skip -x")
    expect carry("list work/work") == "#1 file 10 plan\n"
  })
}

test "an empty pattern, or one with a slash, is a wrong command line" with scenarios {
  command = each("import", "export")
  option = each("--skip lib/build", "--skip build/", "--skip=", "--skip a --skip /")
  with_tool(() => {
    write_file("work/plan", "text")
    _ = carry("init v")
    result = run_command("{command} v work {option}")
    expect result.exit_code == 2 and result.stderr.contains("can't be empty, or have a slash")
    expect carry("list v") == ""
  })
}
