"""Times a build on the load that make_load.py wrote: time_load.py PROGRAM LOAD WORK [DAYS]

It empties the folder WORK, and keeps the volumes there. The last line is a hash of every stream,
report and listing, which two builds have to agree on.
"""
import hashlib
import os
import shutil
import subprocess
import sys
import time

program, load, work = (os.path.abspath(path) for path in sys.argv[1:4])
days = int(sys.argv[4]) if len(sys.argv) > 4 else 100
shutil.rmtree(work, ignore_errors=True)
os.makedirs(work)
os.chdir(work)
os.sync()

costs, answers = {}, hashlib.sha256()


def carry(phase, *arguments):
    start = time.perf_counter()
    child = subprocess.Popen([program, *arguments], stderr=subprocess.PIPE)
    answers.update(child.stderr.read())
    _, status, usage = os.wait4(child.pid, 0)
    assert status == 0, arguments
    cost = costs.setdefault(f"{phase} {arguments[0]}", [0, 0, 0, 0])
    cost[0] += time.perf_counter() - start
    cost[1] += usage.ru_utime
    cost[2] += usage.ru_stime
    cost[3] = max(cost[3], usage.ru_maxrss / 1024)


def note(*command):
    answers.update(subprocess.run(command, check=True, capture_output=True).stdout)


def journey(phase, day, *start):
    carry(phase, "snapshot", "home", f"day{day}")
    carry(phase, "send", "home", f"day{day}", "stick", *start)
    carry(phase, "receive", "away", "stick")
    note("cksum", "stick")
    os.remove("stick")
    os.sync()


for volume in ["home", "away"]:
    carry("whole", "init", volume)
carry("whole", "edit", "home", f"{load}/fill")
for name in ["large0", "large1"]:
    carry("whole", "put", "home", name, f"{load}/{name}")
journey("whole", 0)

for day in range(1, days + 1):
    phase = "busy" if day % 20 == 0 else "daily"
    carry(phase, "edit", "home", f"{load}/day{day}")
    journey(phase, day, "--from", f"day{day - 1}")

note(program, "snapshots", "away")
note("sh", "-c", '"$0" list away | cksum', program)
print(f"{'':16}{'seconds':>8}{'user':>8}{'system':>8}{'peak MB':>8}")
for name, (seconds, user, system, peak) in costs.items():
    print(f"{name:16}{seconds:8.2f}{user:8.2f}{system:8.2f}{peak:8.0f}")
print(f"{'total':16}{sum(cost[0] for cost in costs.values()):8.2f}")
print(f"volume: {os.path.getsize('home') / 1e6:.0f} MB, answers: {answers.hexdigest()[:16]}")
