"""What the scripts share: starting the built server, and calling it as the page would."""
import http.client
import json
import os
import subprocess
import tarfile
import time
import uuid
from contextlib import contextmanager

PASSWORD = "a-long-password"
cookie = ""


def request(method, path, body=None, is_refused=False):
    connection = http.client.HTTPConnection("127.0.0.1", int(os.environ["PORT"]), timeout=60)
    headers = {"Content-Type": "application/json", "Cookie": cookie, "Idempotency-Key": str(uuid.uuid4()),
               "Origin": f"http://127.0.0.1:{os.environ['PORT']}"}
    connection.request(method, path, body, headers)
    reply = connection.getresponse()
    text = reply.read()
    connection.close()
    assert reply.status == 400 if is_refused else reply.status < 300, (path, reply.status, text)
    return reply, text


def call(name, is_refused=False, **arguments):
    return json.loads(request("POST", f"/_calls/{name}", json.dumps(arguments), is_refused)[1] or "null")


@contextmanager
def running_server(admin="admin@example.com", saved_book=None):
    """Starts the server, on a book from this folder if one is named, and kills it afterwards."""
    if saved_book:
        with tarfile.open(os.path.join(os.path.dirname(__file__), saved_book)) as archive:
            archive.extractall()

    settings = {"ADMIN_EMAIL": admin, "ADMIN_PASSWORD": PASSWORD, "DATA": "data"}
    server = subprocess.Popen([os.environ["PROGRAM"]], env=os.environ | settings, stderr=open("log", "a"))
    try:
        yield
    finally:
        server.kill()
        server.wait()


def sign_in(email="admin@example.com"):
    global cookie
    cookie = ""
    for _ in range(600):
        try:
            request("GET", "/healthz")
            break
        except ConnectionError:
            time.sleep(0.1)
    reply, _ = request("POST", "/_calls/account/sign_in", json.dumps({"email": email, "password": PASSWORD}))
    cookie = "; ".join(line.split(";")[0] for line in reply.headers.get_all("Set-Cookie"))
