#!/usr/bin/env python3
# Approves 64 pictures of 4K, and has a colleague approve one of those cards while they're compared.
import hashlib
import os
import pathlib
import subprocess
import sys
import threading
import time

sys.dont_write_bytecode = True
sys.path.insert(0, str(pathlib.Path(__file__).resolve().parent.parent / "demo"))
from store import Store

CARDS = [f"card{number}" for number in range(63)] + ["d"]
HEADER, SAMPLES = b"P6\n3840 2160\n255\n", 3840 * 2160 * 3

platforms = {"all": None, "windows": "all"} | {card: "windows" for card in CARDS}
store = Store(int(os.environ["PORT"]), platforms)
threading.Thread(target=store.serve_forever, daemon=True).start()
settings = os.environ | {"REFERENCE_STORE_URL": os.environ["URL"]}
scene = store.scenes["water"]


def approve_gray(platform, level):
    picture = b"P6\n2 2\n255\n" + bytes([level] * 12)
    path = pathlib.Path(f"{level}/{platform}.ppm")
    path.parent.mkdir()
    path.write_bytes(picture)
    subprocess.run([os.environ["PROGRAM"], "water", path], env=settings, timeout=120, check=True)
    return hashlib.sha256(picture).hexdigest()


approve_gray("all", 10)

# The files are sparse, to spare the disk. The last is a pipe, which shows when all have been read.
for number, card in enumerate(CARDS[:-1]):
    with open(f"{card}.ppm", "wb") as file:
        file.write(HEADER + bytes([number + 1]))
        file.truncate(len(HEADER) + SAMPLES)
os.mkfifo("d.ppm")

command = [os.environ["PROGRAM"], "water", *(f"{card}.ppm" for card in CARDS)]
with subprocess.Popen(command, env=settings, stdout=subprocess.DEVNULL, stderr=subprocess.PIPE) as run:
    pathlib.Path("d.ppm").write_bytes(HEADER + bytes(SAMPLES))
    time.sleep(3)  # Checking that file takes a moment, and comparing them all takes far longer.
    theirs = approve_gray("d", 30)
    revision = scene.revision
    message = run.stderr.read().decode()

assert run.returncode == 1, f"exit {run.returncode}"
assert message == "refapprove: a colleague changed d, so this approval stopped\n", message
assert scene.overrides["d"] == theirs and theirs in scene.images and scene.revision == revision
