#!/usr/bin/env -S python3 -B
# Times the built program on branches of 2,000 platforms and 200 images, against the demo store.
import pathlib
import random

from harness import gray, gray_images, run, start_store

PLATFORMS, IMAGES = 2000, 200
SECONDS = 10  # The goal is a few, and this leaves room for a busy machine.
SHAPES = {
    "wide": lambda number: 0,
    "bushy": lambda number: (number - 1) // 3,
    "deep": lambda number: (number - 1) // 2 * 2,
}

store = start_store({})
rng = random.Random(1)

for shape, parent_of in SHAPES.items():
    store.platforms = {"p0": None} | {f"p{n}": f"p{parent_of(n)}" for n in range(1, PLATFORMS)}
    cards = sorted(set(store.platforms) - set(store.platforms.values()))
    scene = store.scenes[shape]
    scene.images = gray_images(IMAGES)
    ids = list(scene.images)
    for number, card in enumerate(cards):
        scene.overrides[card] = ids[number % IMAGES]
        pathlib.Path(f"{card}.ppm").write_bytes(gray(rng.randrange(IMAGES)))

    files = [f"{card}.ppm" for card in cards]
    for tolerance, given in [(0, []), (0, files), (40, files), (255, files)]:
        seconds = run("--dry-run", "--branch=p0", f"--tolerance={tolerance}", shape, *given)
        print(f"{shape}, {len(given)} pictures, tolerance {tolerance}: {seconds:.1f} s")
        assert seconds < SECONDS

# Every image suits every card, so one override is enough.
run("--branch=p0", "--tolerance=255", shape, *files)
assert len(scene.overrides) == 1 and len(scene.images) == 1

revision = scene.revision
run("--branch=p0", "--tolerance=255", shape, *files)
assert scene.revision == revision
