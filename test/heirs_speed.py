#!/usr/bin/env -S python3 -B
# Times the built program on a line of 2,000 heirs, whose root a colleague changes during the run.
from harness import Store, gray_images, run, start_store

HEIRS, IMAGES = [f"p{number}" for number in range(1, 2001)], 200
SECONDS = 30  # It takes a few, and this leaves room for a busy machine.


class BusyStore(Store):
    def respond(self, method, path, headers, body):
        if method == "DELETE" and path[-1] == HEIRS[-1] and scene.overrides["p0"] == ids[0]:
            scene.overrides["p0"] = ids[1]
            scene.revision += 1
        return super().respond(method, path, headers, body)


platforms = {"p0": None} | {heir: f"p{above}" for above, heir in enumerate(HEIRS)}
scene = start_store(platforms, kind=BusyStore).scenes["water"]
scene.images = gray_images(IMAGES)
ids = list(scene.images)
scene.overrides = {name: ids[number % IMAGES] for number, name in enumerate(platforms)}


def release_heirs():
    seconds = run(*(f"--inherit={heir}" for heir in HEIRS), "water")
    print(f"{len(HEIRS)} heirs: {seconds:.1f} s")
    assert seconds < SECONDS


release_heirs()
assert scene.overrides == {"p0": ids[1]} and list(scene.images) == [ids[1]]

revision = scene.revision
release_heirs()
assert scene.revision == revision
