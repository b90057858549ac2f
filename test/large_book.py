#!/usr/bin/env python3
"""Fills the built server with years of a busy workshop's repairs, and checks the counts after a
large merge and a kill. It prints how long each screen's query takes."""
import http.client
import json
import os
import subprocess
import time
import uuid
from concurrent.futures import ThreadPoolExecutor

SYMPTOMS, CAUSES, REPAIRS = 150, 12, 12_000
LOGIN = {"email": "admin@example.com", "password": "a-long-password"}
cookie = ""


def request(method, path, body=None):
    connection = http.client.HTTPConnection("127.0.0.1", int(os.environ["PORT"]), timeout=60)
    headers = {"Content-Type": "application/json", "Cookie": cookie, "Idempotency-Key": str(uuid.uuid4()),
               "Origin": f"http://127.0.0.1:{os.environ['PORT']}"}
    connection.request(method, path, body, headers)
    reply = connection.getresponse()
    text = reply.read()
    connection.close()
    assert reply.status < 300, (path, reply.status, text)
    return reply, text


def call(name, **arguments):
    return json.loads(request("POST", f"/_calls/{name}", json.dumps(arguments))[1] or "null")


def timed(name, **arguments):
    began = time.monotonic()
    result = call(name, **arguments)
    print(f"{name}: {(time.monotonic() - began) * 1000:.0f} ms")
    return result


def start():
    settings = {"ADMIN_EMAIL": LOGIN["email"], "ADMIN_PASSWORD": LOGIN["password"], "DATA": "data"}
    return subprocess.Popen([os.environ["PROGRAM"]], env=os.environ | settings, stderr=open("log", "a"))


def sign_in():
    global cookie
    cookie = ""
    for _ in range(600):
        try:
            request("GET", "/healthz")
            break
        except ConnectionError:
            time.sleep(0.1)
    reply, _ = request("POST", "/_calls/account/sign_in", json.dumps(LOGIN))
    cookie = "; ".join(line.split(";")[0] for line in reply.headers.get_all("Set-Cookie"))


def details(number):
    return {"title": f"{number:04} part", "minutes": 5 + number, "instructions": "Look at it. " * 20}


def add_symptom(number):
    symptom = call("symptoms/add", details={"title": f"Symptom {number}", "system": "engine", "notes": ""})
    return symptom, [call("causes/add", symptom_id=symptom, details=details(n)) for n in range(CAUSES)]


def fill():
    """Half of the repairs go to the first symptom's first two causes, and the rest are spread out."""
    with ThreadPoolExecutor(8) as pool:
        book = list(pool.map(add_symptom, range(SYMPTOMS)))

        def record(job):
            causes = book[0][1][:2] if job % 2 else book[1 + job // 2 % (SYMPTOMS - 1)][1]
            call("repairs/record", cause_id=causes[job // 2 % len(causes)], number=f"J-{job}",
                 truck=f"Unit {job % 499}", note="Replaced, and road tested.")

        list(pool.map(record, range(REPAIRS)))
    return book[0]


def check(symptom):
    assert sum(listed["repairs"] for listed in timed("symptoms/list")) == REPAIRS
    assert timed("causes/list", symptom_id=symptom)[0]["repairs"] == REPAIRS // 2
    for search, total in [("", REPAIRS), ("j11999", 1)]:
        query = {"search": search, "filter": "", "sort": "", "page": 1, "page_size": 25}
        assert timed("repair_log/page", query=query)["total"] == total
    assert timed("desk/waiting")["disputes"] == []


server = start()
try:
    sign_in()
    symptom, causes = fill()
    pair = {"duplicate_id": causes[1], "duplicate": details(1), "kept_id": causes[0], "kept": details(0)}
    timed("merges/merge", seen=pair)
    check(symptom)
    server.kill()
    server.wait()
    server = start()
    sign_in()
    check(symptom)
finally:
    server.kill()
    server.wait()
