"""Writes the load that TICKET.md describes into a folder: make_load.py FOLDER [FILES [tangled]]

`fill` is the script that creates the source files, `large0` and `large1` are the two large files,
and `day1` to `day100` are each day's script. With fewer FILES, all of it shrinks in proportion.

`tangled` is a harder load. A folder's files aren't created together, and folders of any depths are
swapped, so that in the end a path has some 60 names.
"""
import math
import os
import random
import sys

out = sys.argv[1]
file_count = int(sys.argv[2]) if len(sys.argv) > 2 else 200_000
is_tangled = sys.argv[3:] == ["tangled"]
rng = random.Random(1)
os.makedirs(out, exist_ok=True)

WORDS = ("if else for while return int char const static void size count index buffer result node "
         "error value name path next list item table parse read write open close util core").split()


def source_line():
    words = " ".join(rng.choices(WORDS, k=rng.randint(1, 9)))
    argument = f'"{rng.choice(WORDS)}"' if rng.random() < 0.15 else rng.randrange(1000)
    return "\t" * rng.randrange(3) + f"{words}({argument});\n"


CORPUS = "".join(source_line() for _ in range(200_000))


def text(size):
    """Returns `size` bytes of source code, as a word of a script."""
    start = rng.randrange(len(CORPUS) - size)
    piece = CORPUS[start:start + size]
    return '"' + piece.replace('"', '\\"').replace("\n", "\\n").replace("\t", "\\t") + '"'


def file_size():
    if rng.random() < 0.003:
        return rng.randint(20_000, 100_000)
    return int(200 * math.exp(rng.random() ** 1.2 * math.log(100)))


class Name:
    """One name of a folder or a file. The names of one file share its `size`, a list of one."""
    made = 0

    def __init__(self, parent, suffix="", size=None):
        self.parent, self.size = parent, size
        self.name = Name.fresh(suffix)

    @staticmethod
    def fresh(suffix):
        Name.made += 1
        return f"{rng.choice(WORDS)}_{Name.made}{suffix}"

    def path(self):
        return f"{self.parent.path()}/{self.name}" if self.parent else self.name

    def is_within(self, other):
        return self is other or (self.parent is not None and self.parent.is_within(other))


folders, files = [], []


def create(folder):
    file = Name(folder, ".c", [file_size()])
    files.append(file)
    return f"create {file.path()} {text(file.size[0])}\n"


def swap(a, b):
    lines = f"move {a.path()} swapping\nmove {b.path()} {a.path()}\nmove swapping {b.path()}\n"
    a.parent, a.name, b.parent, b.name = b.parent, b.name, a.parent, a.name
    return lines


def change():
    choice, at = rng.random(), rng.randrange(len(files))
    file = files[at]
    if choice < 0.6:
        count = rng.randint(1, 300)
        if rng.random() < 0.01:
            return f"write large{rng.randrange(2)} {rng.randrange(large_size - count)} {text(count)}\n"
        offset = rng.randrange(file.size[0])
        file.size[0] = max(file.size[0], offset + count)
        return f"write {file.path()} {offset} {text(count)}\n"
    if choice < 0.7:
        files[at] = files[-1]
        files.pop()
        return f"remove {file.path()}\n" + create(rng.choice(folders))
    if choice < 0.8:
        before = file.path()
        file.parent, file.name = rng.choice(folders), Name.fresh(".c")
        return f"move {before} {file.path()}\n"
    if choice < 0.87:
        files.append(Name(rng.choice(folders), ".c", file.size))
        return f"link {file.path()} {files[-1].path()}\n"
    if choice < 0.95:
        other = rng.choice(files)
        return swap(file, other) if other is not file else change()
    a, b = rng.sample(folders, 2)
    while not is_tangled and a.path().count("/") != b.path().count("/"):
        a, b = rng.sample(folders, 2)
    return change() if a.is_within(b) or b.is_within(a) else swap(a, b)


large_size = file_count * 500
for number in range(2):
    with open(f"{out}/large{number}", "wb") as large:
        large.write(rng.randbytes(large_size))

with open(f"{out}/fill", "w") as script:
    for number in range(file_count // 10):
        folders.append(Name(rng.choice(folders) if number >= 20 else None))
        script.write(f"mkdir {folders[-1].path()}\n")
        for _ in range(0 if is_tangled else 10):
            script.write(create(folders[-1]))
    while len(files) < file_count:
        script.write(create(rng.choice(folders)))

for day in range(1, 101):
    with open(f"{out}/day{day}", "w") as script:
        for _ in range(file_count // 200 * (30 if day % 20 == 0 else 1)):
            script.write(change())
