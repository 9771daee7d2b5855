"""Times a build on what make_load.py wrote, and prints a checksum of all that it printed.

usage: python3 bench/time_load.py FOLDER PROGRAM

A peak of memory is never reported as less than this script's own, which is about 10 MB.
"""
import os
import sys
import time
import zlib

folder, program = sys.argv[1:]
totals = {}


def run(group, *arguments):
    with open(f"{folder}/output", "w+b") as output:
        os.remove(output.name)
        redirects = [(os.POSIX_SPAWN_DUP2, output.fileno(), stream) for stream in (1, 2)]
        start = time.perf_counter()
        child = os.posix_spawn(program, [program, *arguments], os.environ, file_actions=redirects)
        _, status, usage = os.wait4(child, 0)
        elapsed = time.perf_counter() - start

        seconds, peak, lines, checksum = totals.get(group, (0, 0, 0, 0))
        output.seek(0)
        while piece := output.read(1 << 16):
            lines, checksum = lines + piece.count(b"\n"), zlib.crc32(piece, checksum)
        totals[group] = seconds + elapsed, max(peak, usage.ru_maxrss), lines, checksum ^ status


index = f"{folder}/{os.path.basename(program)}.idx"
if os.path.exists(index):
    os.remove(index)
os.sync()
run("index", "index", f"{folder}/collection", index)
for line in open(f"{folder}/queries"):
    group, *terms = line.split()
    run(group, "find", index, *terms)

for group, (seconds, peak, lines, checksum) in totals.items():
    print(f"{group:7}{seconds:7.3f} s {peak // 1024:5} MB {lines:11,} lines  {checksum:08x}")
print(f"total  {sum(total[0] for total in totals.values()):7.3f} s,",
      f"and an index of {os.path.getsize(index) >> 20} MB")
