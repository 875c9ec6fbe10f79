"""Starts the built server for the scripts beside this, and calls it as its admin."""
import json
import os
import subprocess
from concurrent.futures import ThreadPoolExecutor
from contextlib import contextmanager
from urllib import request

LOGIN = {"email": "admin@example.com", "password": "a-password"}
URL = os.environ["URL"].rstrip("/")

cookies = request.HTTPCookieProcessor()
client = request.build_opener(request.ProxyHandler({}), cookies)


@contextmanager
def signed_in():
    """The server is running, with the admin signed in, until the block ends."""
    settings = {**os.environ, "ADMIN_EMAIL": LOGIN["email"], "ADMIN_PASSWORD": LOGIN["password"]}
    with subprocess.Popen([os.environ["PROGRAM"]], env=settings, stdout=subprocess.PIPE) as server:
        try:
            assert server.stdout.readline().startswith(b"ready")
            call("account/sign_in", **LOGIN)
            yield
        finally:
            server.terminate()


def call(export, **arguments):
    body = json.dumps(arguments).encode()
    sent = request.Request(f"{URL}/_calls/{export}", body, {"content-type": "application/json"})
    with client.open(sent, timeout=60) as reply:
        return json.load(reply)


def at_once(work, items):
    with ThreadPoolExecutor(20) as pool:
        return list(pool.map(work, items))
