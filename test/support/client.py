"""Runs the built server, and calls its exports as its admin."""
import contextlib
import json
import os
import pathlib
import subprocess
import time
import urllib.error
import urllib.request
import uuid

ADMIN = {"email": "admin@example.com", "password": "a-long-password"}
browser = urllib.request.build_opener(urllib.request.ProxyHandler({}))
session = {}


def call(export, **arguments):
    headers = {"Content-Type": "application/json", "Idempotency-Key": str(uuid.uuid4()), **session}
    address = f"{os.environ['URL']}/_calls/{export}"
    request = urllib.request.Request(address, json.dumps(arguments).encode(), headers)
    request.add_header("Origin", os.environ["URL"])
    with browser.open(request, timeout=60) as reply:
        if export == "account/sign_in":
            cookies = reply.headers.get_all("Set-Cookie")
            session["Cookie"] = "; ".join(cookie.split(";")[0] for cookie in cookies)
        return json.loads(reply.read() or "null")


def sign_in_once_started():
    session.clear()
    for _ in range(300):
        try:
            return call("account/sign_in", **ADMIN)
        except urllib.error.HTTPError:
            raise
        except OSError:
            time.sleep(0.1)
    raise SystemExit("The server didn't start.")


def restore(archive):
    """Unpacks a store that an earlier release saved, for the server to start on."""
    pathlib.Path("data").mkdir()
    subprocess.run(["tar", "-xzof", pathlib.Path(__file__).parent / archive, "-C", "data"], check=True)


@contextlib.contextmanager
def serving():
    settings = {**os.environ, "ADMIN_EMAIL": ADMIN["email"], "ADMIN_PASSWORD": ADMIN["password"]}
    with open("server.log", "a") as log:
        server = subprocess.Popen([os.environ["PROGRAM"]], env=settings, stderr=log)
        try:
            sign_in_once_started()
            yield
        finally:
            server.terminate()
            server.wait()
