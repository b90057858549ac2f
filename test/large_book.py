#!/usr/bin/env python3
"""Fills the built server with years of a busy workshop's repairs and jobs, and checks the counts and
ticks after large merges, a kill, a separation and a change of symptom. Then it finishes the open jobs, and
checks the desk. It prints how long each takes."""
import time
from concurrent.futures import ThreadPoolExecutor

from client import call, running_server, sign_in

SYMPTOMS, CAUSES, REPAIRS, OPEN_JOBS = 150, 12, 12_000, 1_000


def timed(name, **arguments):
    began = time.monotonic()
    result = call(name, **arguments)
    print(f"{name}: {(time.monotonic() - began) * 1000:.0f} ms")
    return result


def details(number):
    return {"title": f"{number:04} part", "minutes": 5 + number, "instructions": "Look at it. " * 20}


def add_symptom(number):
    symptom = call("symptoms/add", details={"title": f"Symptom {number}", "system": "engine", "notes": ""})
    return symptom, [call("causes/add", symptom_id=symptom, details=details(n)) for n in range(CAUSES)]


def fill():
    """Half of the repairs go to the first symptom's first two causes, and the rest are spread out."""
    with ThreadPoolExecutor(8) as pool:
        book = list(pool.map(add_symptom, range(SYMPTOMS)))

        def record(job):
            causes = book[0][1][:2] if job % 2 else book[1 + job // 2 % (SYMPTOMS - 1)][1]
            call("repairs/record", cause_id=causes[job // 2 % len(causes)], number=f"J-{job}",
                 truck=f"Unit {job % 499}", note="Replaced, and road tested.")

        list(pool.map(record, range(REPAIRS)))
    return book[0]


def open_jobs(symptom, causes):
    """They're all for one truck, and each has the two busy causes ruled out."""
    def open_one(number):
        job = call("open_jobs/open", symptom_id=symptom, number=f"J-{REPAIRS + number}", truck="Unit 1")
        for cause in causes[:2]:
            call("job_work/set_ruled_out", job_id=job, cause_id=cause, is_ruled_out=True)
        call("job_work/add_note", job_id=job, text="n" * 4_000)

    with ThreadPoolExecutor(8) as pool:
        list(pool.map(open_one, range(OPEN_JOBS)))


def check(symptom):
    listed = timed("open_jobs/list")
    assert [job["ruled_out"] for job in listed] == [1] * OPEN_JOBS
    page = timed("open_jobs/one", id=listed[0]["id"])
    assert [other["number"] for other in page["history"]] == [job["number"] for job in listed[:-6:-1]]
    assert (len(page["work"]["ticks"]), len(page["work"]["notes"]), len(page["marks"])) == (2, 1, 1)
    assert sum(listed["repairs"] for listed in timed("symptoms/list")) == REPAIRS
    assert timed("causes/list", symptom_id=symptom)[0]["repairs"] == REPAIRS // 2
    for search, total in [("", REPAIRS), ("j11999", 1), ("UNIT-498", REPAIRS // 499)]:
        query = {"search": search, "filter": "", "sort": "", "page": 1, "page_size": 25}
        assert timed("repair_log/page", query=query)["total"] == total
    assert timed("desk/waiting")["disputes"] == []


def merge(causes, duplicate, kept):
    timed("merges/merge", seen={"duplicate_id": causes[duplicate], "duplicate": details(duplicate),
                                "kept_id": causes[kept], "kept": details(kept)})


def change_symptom():
    job = call("open_jobs/list")[0]["id"]
    was = call("open_jobs/one", id=job)["details"]
    other = call("symptoms/list")[-1]["id"]
    timed("open_jobs/correct", id=job, change={"was": was, "now": was | {"symptom_id": other}})
    page = timed("open_jobs/one", id=job)
    assert (page["symptom"]["id"], page["work"]["ticks"], len(page["work"]["notes"])) == (other, [], 1)
    assert [listed["ruled_out"] for listed in timed("open_jobs/list")] == [0] + [1] * (OPEN_JOBS - 1)
    assert sum(listed["repairs"] for listed in call("symptoms/list")) == REPAIRS


def finish_jobs(cause):
    """They're finished in the opposite order to their opening."""
    listed = call("open_jobs/list")
    for job in reversed(listed):
        call("repairs/finish", job_id=job["id"], cause_id=cause, note="")
    numbers = [job["number"] for job in listed]
    asked = [(it["earlier"]["number"], it["later"]["number"]) for it in timed("desk/waiting")["comebacks"]]
    assert sorted(asked) == sorted(zip(numbers, numbers[1:]))


with running_server():
    sign_in()
    symptom, causes = fill()
    open_jobs(symptom, causes)
    merge(causes, 1, 0)
    merge(causes, 0, 2)
    check(symptom)

with running_server():
    sign_in()
    check(symptom)
    timed("merges/separate", id=causes[0])
    check(symptom)
    first = call("causes/list", symptom_id=symptom)[0]
    assert (first["id"], [twin["id"] for twin in first["duplicates"]]) == (causes[0], [causes[1]])
    assert [similar["number"] for similar in timed("similar_jobs/list", number="11999")] == ["J-11999"]
    change_symptom()
    finish_jobs(causes[0])
