#!/usr/bin/env python3
"""Starts the built server on earlier_book.tar.gz, which the build at commit 0b34099 saved. There A,
B and C had 1, 2 and 4 repairs, and A was merged into B and then B into C. Two of C's jobs are 4471
and J-4471, and both accounts are named Ann."""
import os
import tarfile

from client import call, sign_in, start


def outline(symptom):
    return [(cause["details"]["title"], cause["repairs"], [twin["details"]["title"] for twin in cause["duplicates"]])
            for cause in call("causes/list", symptom_id=symptom)]


def record(cause, number):
    return call("repairs/record", cause_id=cause, number=number, truck="", note="Again")["outcome"]


with tarfile.open(os.path.join(os.path.dirname(__file__), "earlier_book.tar.gz")) as saved:
    saved.extractall()

server = start(admin="ann@example.com")
try:
    sign_in("ann@example.com")
    symptom = call("symptoms/list")[0]["id"]
    assert outline(symptom) == [("C", 7, ["A", "B"])]
    assert [person["name"] for person in call("people/list")] == ["Ann", "Ann"]

    kept = call("causes/list", symptom_id=symptom)[0]
    assert (record(kept["id"], "6"), record(kept["id"], "4471")) == ("counted", "agrees")
    sign_in("amy@example.com")
    assert (record(kept["id"], "7"), record(kept["id"], "J-4471")) == ("counted", "agrees")

    call("merges/separate", id=kept["duplicates"][1]["id"])
    assert outline(symptom) == [("C", 7, ["A"]), ("B", 2, [])]
finally:
    server.kill()
    server.wait()
