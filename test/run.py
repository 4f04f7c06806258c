#!/usr/bin/env python3
# Runs the built program against the demo store, with a token and 4K pictures. Each of those is
# larger than an HTTP client's usual limit on a body.
import os
import pathlib
import random
import subprocess
import sys
import threading

sys.dont_write_bytecode = True
sys.path.insert(0, str(pathlib.Path(__file__).resolve().parent.parent / "demo"))
from store import Store

TOKEN = "placeholder-token"
SCENE = "water/at dusk"
CARDS = [f"card {number}" for number in range(4)]

store = Store(int(os.environ["PORT"]), {"pc": None} | {card: "pc" for card in CARDS}, TOKEN)
threading.Thread(target=store.serve_forever, daemon=True).start()
scene = store.scenes[SCENE]
noise = random.Random(1).randbytes(3840 * 2160 * 3 - 1)


def picture(last_sample):
    return b"P6\n3840 2160\n255\n" + noise + bytes([last_sample])


def approve(last_samples, token=TOKEN):
    for platform, sample in last_samples.items():
        pathlib.Path(f"{platform}.ppm").write_bytes(picture(sample))

    files = [f"{platform}.ppm" for platform in last_samples]
    settings = {"REFERENCE_STORE_URL": os.environ["URL"], "REFERENCE_STORE_TOKEN": token}
    command = [os.environ["PROGRAM"], "--tolerance", "2", SCENE, *files]
    return subprocess.run(command, env=os.environ | settings, timeout=120).returncode


def reference(platform):
    owner = platform if platform in scene.overrides else "pc"
    return scene.images[scene.overrides[owner]]


assert approve({"pc": 10}, token="wrong") == 3 and scene.revision == 0

assert approve({"pc": 10, "card 0": 12, "card 1": 14, "card 2": 100, "card 3": 101}) == 0
assert set(scene.overrides) == {"pc", "card 2", "card 3"}
assert [reference(card) for card in CARDS] == [picture(sample) for sample in (12, 12, 100, 100)]

assert approve({"pc": 200, "card 2": 11, "card 3": 202}) == 0
assert [reference(card) for card in CARDS] == [picture(sample) for sample in (12, 12, 12, 200)]
assert len(scene.images) == 2

# Card 3 has the same image as pc, and the other cards share another. Damage both.
new, old = scene.overrides["pc"], scene.overrides["card 0"]
scene.images[new] = picture(201)
scene.images[old] = picture(12)[:-1]
assert approve({"card 0": 13, "card 3": 200}) == 0
assert [reference(card) for card in ("card 0", "card 3")] == [picture(13), picture(200)]
assert scene.overrides["card 1"] == old and old in scene.images
