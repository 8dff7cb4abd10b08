#!/bin/sh
# Imports a real folder while another process changes it as fast as it can.
set -eu

python3 - <<'END'
import multiprocessing, os, subprocess, time

def carry(*arguments):
    return subprocess.run([os.environ["PROGRAM"], *arguments], capture_output=True, text=True, timeout=60)

def repeat(change):
    deadline = time.time() + 100
    while time.time() < deadline:
        change()

# Yields the exit code of each import, and the paths that the volume then has.
def imports(folder, change, count, *options):
    assert carry("init", f"{folder}.volume").returncode == 0
    other = multiprocessing.get_context("fork").Process(target=repeat, args=(change,), daemon=True)
    other.start()
    for _ in range(count):
        code = carry("import", f"{folder}.volume", folder, "--discard", *options).returncode
        yield code, [line.split()[3] for line in carry("list", f"{folder}.volume").stdout.splitlines()]
    other.kill()

# A file that keeps moving between two folders can be missed by more than one look.
for folder, options in [("plain", []), ("skipping", ["--skip", "*.o"])]:
    for name in "az":
        os.makedirs(f"{folder}/{name}")
    open(f"{folder}/a/f", "w").close()

    def move():
        os.rename(f"{folder}/a/f", f"{folder}/z/f")
        os.rename(f"{folder}/z/f", f"{folder}/a/f")

    for code, paths in imports(folder, move, 300, *options):
        assert code == 2 or (code == 0 and paths in (["a", "a/f", "z"], ["a", "z", "z/f"])), (code, paths)

# A build that never pauses stops no import, even with more levels below it than are kept open.
os.makedirs("deep/p/" + "d/" * 300)
os.makedirs("deep/p/z")

def build():
    for name in ["deep/x.o", "deep/p/x.o"]:
        open(name, "w").close()
        os.remove(name)

for code, paths in imports("deep", build, 20, "--skip", "*.o"):
    assert (code, len(paths)) == (0, 302), (code, len(paths))
END
