"""What the scripts in this folder share: a demo store, the built program and gray pictures.

Each script starts Python with -B, so that importing this leaves no bytecode in the project.
"""
import hashlib
import os
import pathlib
import subprocess
import sys
import threading
import time

sys.path.insert(0, str(pathlib.Path(__file__).resolve().parent.parent / "demo"))
from store import Store

HEADER_4K, SAMPLES_4K = b"P6\n3840 2160\n255\n", 3840 * 2160 * 3


def start_store(platforms, token=None, kind=Store):
    """Serves a store until the script ends."""
    store = kind(int(os.environ["PORT"]), platforms, token)
    threading.Thread(target=store.serve_forever, daemon=True).start()
    return store


def start(*arguments, token=None):
    """Starts the program on that store. Pass what this returns to `finish`."""
    settings = os.environ | {"REFERENCE_STORE_URL": os.environ["URL"]}
    if token:
        settings["REFERENCE_STORE_TOKEN"] = token
    command = [os.environ["PROGRAM"], *arguments]
    return subprocess.Popen(
        command, env=settings, stdout=subprocess.DEVNULL, stderr=subprocess.PIPE, text=True
    )


def finish(process, exit_code=0):
    """Waits for the program, checks its exit code, and returns its message."""
    try:
        _, message = process.communicate(timeout=120)
    finally:
        process.kill()
    assert process.returncode == exit_code, f"exit {process.returncode}: {message}"
    return message


def run(*arguments, token=None, exit_code=0):
    """Runs the program to its end, and returns the seconds that it took."""
    began = time.monotonic()
    finish(start(*arguments, token=token), exit_code)
    return time.monotonic() - began


def gray(level):
    return b"P6\n2 2\n255\n" + bytes([level] * 12)


def id_of(picture):
    return hashlib.sha256(picture).hexdigest()


def gray_images(count):
    """Returns the first `count` grays by their ids, as a scene holds them."""
    return {id_of(gray(level)): gray(level) for level in range(count)}
