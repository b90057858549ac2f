#!/usr/bin/env python3
"""Starts the built server on book_with_old_merges.tar.gz, which the build at commit 0b34099 saved, before
the book kept track of which duplicates came with which. There A, B and C had 1, 2 and 4 repairs, and A was
merged into B and then B into C. Two of C's jobs are 4471 and J-4471, and both accounts are named Ann."""
from client import call, running_server, sign_in


def outline(symptom):
    return [(cause["details"]["title"], cause["repairs"], [twin["details"]["title"] for twin in cause["duplicates"]])
            for cause in call("causes/list", symptom_id=symptom)]


def record(cause, number):
    return call("repairs/record", cause_id=cause, number=number, truck="", note="Again")["outcome"]


with running_server(admin="ann@example.com", saved_book="book_with_old_merges.tar.gz"):
    sign_in("ann@example.com")
    symptom = call("symptoms/list")[0]["id"]
    assert outline(symptom) == [("C", 7, ["A", "B"])]
    assert [person["name"] for person in call("people/list")] == ["Ann", "Ann"]

    kept = call("causes/list", symptom_id=symptom)[0]
    assert (record(kept["id"], "6"), record(kept["id"], "4471")) == ("counted", "agrees")
    sign_in("amy@example.com")
    assert (record(kept["id"], "7"), record(kept["id"], "J-4471")) == ("counted", "agrees")

    call("merges/separate", id=kept["duplicates"][1]["id"])
    assert outline(symptom) == [("C", 7, ["A"]), ("B", 2, [])]
