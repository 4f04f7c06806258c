"""A reference store to try refapprove against, as STORE.md describes. It keeps everything in memory.

    python3 demo/store.py PORT
"""
import collections
import http.server
import json
import sys
import threading
import urllib.parse

PLATFORMS = {"all": None, "mac": "all", "windows": "all", "rtx-3080": "windows", "rtx-4090": "windows"}


class Scene:
    def __init__(self):
        self.revision = 0
        self.overrides = {}
        self.images = {}


class Store(http.server.ThreadingHTTPServer):
    def __init__(self, port, platforms, token=None):
        super().__init__(("127.0.0.1", port), Handler)
        self.platforms = platforms
        self.token = token
        self.scenes = collections.defaultdict(Scene)
        self.lock = threading.Lock()

    def respond(self, method, path, headers, body):
        if self.token and headers["Authorization"] != f"Bearer {self.token}":
            return 401, {}
        if len(path) < 2 or path[0] != "scenes":
            return 404, {}

        scene = self.scenes[path[1]]
        if method != "GET" and headers["If-Match"] != f'"{scene.revision}"':
            return 412, {}

        match [method, *path[2:]]:
            case ["GET"]:
                return 200, {
                    "revision": scene.revision,
                    "platforms": self.platforms,
                    "overrides": dict(scene.overrides),
                    "images": list(scene.images),
                }
            case ["GET", "images", image] if image in scene.images:
                return 200, scene.images[image]
            case ["PUT", "images", image]:
                scene.images[image] = body
            case ["DELETE", "images", image] if image in scene.images:
                del scene.images[image]
            case ["PUT", "overrides", platform] if platform in self.platforms:
                scene.overrides[platform] = json.loads(body)["image"]
            case ["DELETE", "overrides", platform] if platform in scene.overrides:
                del scene.overrides[platform]
            case _:
                return 404, {}

        scene.revision += 1
        return 200, {"revision": scene.revision}


class Handler(http.server.BaseHTTPRequestHandler):
    def serve(self):
        path = [urllib.parse.unquote(part) for part in self.path.split("/")[1:]]
        length = int(self.headers.get("Content-Length", 0))
        body = self.rfile.read(length)
        if len(body) < length:
            return  # The client went away, and half an image mustn't be stored.

        with self.server.lock:
            status, reply = self.server.respond(self.command, path, self.headers, body)
        if isinstance(reply, dict):
            reply = json.dumps(reply).encode()

        self.send_response(status)
        self.send_header("Content-Length", str(len(reply)))
        self.end_headers()
        self.wfile.write(reply)

    do_GET = do_PUT = do_DELETE = serve

    def log_message(self, *_):
        pass


if __name__ == "__main__":
    Store(int(sys.argv[1]), PLATFORMS).serve_forever()
