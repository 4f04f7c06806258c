#!/usr/bin/env python3
# Times the built program on branches of 2,000 platforms and 200 images, against the demo store.
import hashlib
import os
import pathlib
import random
import subprocess
import sys
import threading
import time

sys.dont_write_bytecode = True
sys.path.insert(0, str(pathlib.Path(__file__).resolve().parent.parent / "demo"))
from store import Store

PLATFORMS, IMAGES = 2000, 200
SECONDS = 10  # The goal is a few, and this leaves room for a busy machine.
SHAPES = {
    "wide": lambda number: 0,
    "bushy": lambda number: (number - 1) // 3,
    "deep": lambda number: (number - 1) // 2 * 2,
}

store = Store(int(os.environ["PORT"]), {})
threading.Thread(target=store.serve_forever, daemon=True).start()
rng = random.Random(1)


def picture(level):
    return b"P6\n2 2\n255\n" + bytes([level] * 12)


def run(*arguments):
    began = time.monotonic()
    settings = os.environ | {"REFERENCE_STORE_URL": os.environ["URL"]}
    command = [os.environ["PROGRAM"], "--branch", "p0", *arguments]
    subprocess.run(command, env=settings, stdout=subprocess.DEVNULL, timeout=120, check=True)
    return time.monotonic() - began


for shape, parent_of in SHAPES.items():
    store.platforms = {"p0": None} | {f"p{n}": f"p{parent_of(n)}" for n in range(1, PLATFORMS)}
    cards = sorted(set(store.platforms) - set(store.platforms.values()))
    scene = store.scenes[shape]
    scene.images = {hashlib.sha256(picture(n)).hexdigest(): picture(n) for n in range(IMAGES)}
    ids = list(scene.images)
    for number, card in enumerate(cards):
        scene.overrides[card] = ids[number % IMAGES]
        pathlib.Path(f"{card}.ppm").write_bytes(picture(rng.randrange(IMAGES)))

    files = [f"{card}.ppm" for card in cards]
    for tolerance, given in [(0, []), (0, files), (40, files), (255, files)]:
        seconds = run("--dry-run", "--tolerance", str(tolerance), shape, *given)
        print(f"{shape}, {len(given)} pictures, tolerance {tolerance}: {seconds:.1f} s")
        assert seconds < SECONDS

# Every image suits every card, so one override is enough.
run("--tolerance", "255", shape, *files)
assert len(scene.overrides) == 1 and len(scene.images) == 1

revision = scene.revision
run("--tolerance", "255", shape, *files)
assert scene.revision == revision
