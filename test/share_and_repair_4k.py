#!/usr/bin/env -S python3 -B
# Shares, replaces and repairs 4K pictures in a store that needs a token. Each picture is larger
# than an HTTP client's usual limit on a body.
import pathlib
import random

from harness import HEADER_4K, SAMPLES_4K, run, start_store

TOKEN = "placeholder-token"
SCENE = "water/at dusk"
CARDS = [f"card {number}" for number in range(4)]

store = start_store({"pc": None} | {card: "pc" for card in CARDS}, TOKEN)
scene = store.scenes[SCENE]
noise = random.Random(1).randbytes(SAMPLES_4K - 1)


def picture(last_sample):
    return HEADER_4K + noise + bytes([last_sample])


def approve(last_samples, token=TOKEN, exit_code=0):
    for platform, sample in last_samples.items():
        pathlib.Path(f"{platform}.ppm").write_bytes(picture(sample))

    files = [f"{platform}.ppm" for platform in last_samples]
    run("--tolerance", "2", SCENE, *files, token=token, exit_code=exit_code)


def reference(platform):
    owner = platform if platform in scene.overrides else "pc"
    return scene.images[scene.overrides[owner]]


approve({"pc": 10}, token="wrong", exit_code=3)
assert scene.revision == 0

approve({"pc": 10, "card 0": 12, "card 1": 14, "card 2": 100, "card 3": 101})
assert set(scene.overrides) == {"pc", "card 2", "card 3"}
assert [reference(card) for card in CARDS] == [picture(sample) for sample in (12, 12, 100, 100)]

approve({"pc": 200, "card 2": 11, "card 3": 202})
assert [reference(card) for card in CARDS] == [picture(sample) for sample in (12, 12, 12, 200)]
assert len(scene.images) == 2

# Card 3 has the same image as pc, and the other cards share another. Damage both.
new, old = scene.overrides["pc"], scene.overrides["card 0"]
scene.images[new] = picture(201)
scene.images[old] = picture(12)[:-1]
approve({"card 0": 13, "card 3": 200})
assert [reference(card) for card in ("card 0", "card 3")] == [picture(13), picture(200)]
assert scene.overrides["card 1"] == old and old in scene.images
