#!/usr/bin/env -S python3 -B
# Approves 64 pictures of 4K, and has a colleague approve one of those cards while they're compared.
import os
import pathlib
import time

from harness import HEADER_4K, SAMPLES_4K, finish, gray, id_of, run, start, start_store

CARDS = [f"card{number}" for number in range(63)] + ["d"]

platforms = {"all": None, "windows": "all"} | {card: "windows" for card in CARDS}
scene = start_store(platforms).scenes["water"]


def approve_gray(platform, level):
    path = pathlib.Path(f"{level}/{platform}.ppm")
    path.parent.mkdir()
    path.write_bytes(gray(level))
    run("water", path)


approve_gray("all", 10)

# The files are sparse, to spare the disk. The last is a pipe, which shows when all have been read.
for number, card in enumerate(CARDS[:-1]):
    with open(f"{card}.ppm", "wb") as file:
        file.write(HEADER_4K + bytes([number + 1]))
        file.truncate(len(HEADER_4K) + SAMPLES_4K)
os.mkfifo("d.ppm")

with start("water", *(f"{card}.ppm" for card in CARDS)) as mine:
    pathlib.Path("d.ppm").write_bytes(HEADER_4K + bytes(SAMPLES_4K))
    time.sleep(3)  # Checking that file takes a moment, and comparing them all takes far longer.
    approve_gray("d", 30)
    revision = scene.revision
    message = finish(mine, exit_code=1)

theirs = id_of(gray(30))
assert message == "refapprove: a colleague changed d, so this approval stopped\n", message
assert scene.overrides["d"] == theirs and theirs in scene.images and scene.revision == revision
