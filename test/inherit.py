#!/usr/bin/env python3
# Times the built program on a line of 2,000 heirs, whose root a colleague changes during the run.
import hashlib
import os
import pathlib
import subprocess
import sys
import threading
import time

sys.dont_write_bytecode = True
sys.path.insert(0, str(pathlib.Path(__file__).resolve().parent.parent / "demo"))
from store import Store

HEIRS, IMAGES = [f"p{number}" for number in range(1, 2001)], 200
SECONDS = 30  # It takes a few, and this leaves room for a busy machine.


class BusyStore(Store):
    def respond(self, method, path, headers, body):
        if method == "DELETE" and path[-1] == HEIRS[-1] and scene.overrides["p0"] == ids[0]:
            scene.overrides["p0"] = ids[1]
            scene.revision += 1
        return super().respond(method, path, headers, body)


platforms = {"p0": None} | {heir: f"p{above}" for above, heir in enumerate(HEIRS)}
store = BusyStore(int(os.environ["PORT"]), platforms)
threading.Thread(target=store.serve_forever, daemon=True).start()

scene = store.scenes["water"]
pictures = [b"P6\n2 2\n255\n" + bytes([level] * 12) for level in range(IMAGES)]
scene.images = {hashlib.sha256(picture).hexdigest(): picture for picture in pictures}
ids = list(scene.images)
scene.overrides = {name: ids[number % IMAGES] for number, name in enumerate(platforms)}


def run():
    began = time.monotonic()
    settings = os.environ | {"REFERENCE_STORE_URL": os.environ["URL"]}
    command = [os.environ["PROGRAM"], *(f"--inherit={heir}" for heir in HEIRS), "water"]
    subprocess.run(command, env=settings, stdout=subprocess.DEVNULL, timeout=120, check=True)
    seconds = time.monotonic() - began
    print(f"{len(HEIRS)} heirs: {seconds:.1f} s")
    assert seconds < SECONDS


run()
assert scene.overrides == {"p0": ids[1]} and list(scene.images) == [ids[1]]

revision = scene.revision
run()
assert scene.revision == revision
