# The store's API
A store has one tree of platforms. Each test scene has its own overrides, its own images and a revision.

| Request | Body | Response |
|-|-|-|
| `GET /scenes/SCENE` | | The scene, as below |
| `GET /scenes/SCENE/images/ID` | | The image, or 404 |
| `PUT /scenes/SCENE/images/ID` | The image | `{"revision": 8}` |
| `DELETE /scenes/SCENE/images/ID` | | `{"revision": 8}` |
| `PUT /scenes/SCENE/overrides/PLATFORM` | `{"image": "ID"}` or `{"image": null}` | `{"revision": 8}` |
| `DELETE /scenes/SCENE/overrides/PLATFORM` | | `{"revision": 8}` |

    {
      "revision": 7,
      "platforms": {"all": null, "windows": "all", "rtx-4090": "windows", "mac": "all"},
      "overrides": {"all": "3fa2…", "mac": null},
      "images": ["3fa2…"]
    }

- `SCENE` and `PLATFORM` are percent-encoded, including any slash. A scene that nobody has written to has no overrides or images, and isn't a 404.
- `platforms` gives each platform's parent, or null for a root.
- `overrides` may still have a platform that has left the tree.
- A platform's reference is that of the nearest override at or above it. A null override means "no reference".
- An image is a binary PPM whose header is exactly `P6\nWIDTH HEIGHT\n255\n`. Its id is the SHA-256 of that file, in lower-case hex.

## What the store has to guarantee
- A scene is read as one consistent snapshot, which includes every write that has been made. A cache or a replica that lags won't do.
- Every write has a header such as `If-Match: "7"`. If the scene's revision is any other, the store changes nothing and responds with 412. The test and the write are one atomic step.
- A write's response gives the revision that this very write made. A later one would hide a colleague's change, which the next write could then overwrite.
- A write is made whole or not at all, and a 4xx status other than 408 means that it wasn't made.
- The upload or deletion of any image that the scene lists is accepted, even if the store's copy is corrupt or missing. An upload replaces that copy.
- Every write raises the scene's revision, and a change to the tree raises every scene's. A revision is never used again.
- Overrides and images change one at a time, so the revision rises by at least one for each. The program counts on that to tell whether a write that got no reply may have been made and undone.

The store needn't know about inheritance, or which images are in use. A reader that gets a 404 for an image should read the scene again, since an approval may have replaced it. If the scene hasn't changed, the image is damaged.
