#!/usr/bin/env python3
"""Starts the built server on book_with_twins.tar.gz, which the build at commit e79b2c8 saved. Two of
its symptoms differ only in their apostrophes, as do Ann's and Bo's names. A symptom, a cause and Cy's
account have names that can't be seen. Bo recorded J-100 for the hose on Unit 99 and Ann for the turbo
on Unit 12, and Fay counted it as the turbo. On Unit 7, J-1 was opened before J-2 and finished after."""
from client import call, running_server, sign_in


def edit(kind, saved, is_refused=False, **changes):
    change = {"was": saved["details"], "now": saved["details"] | changes}
    return call(f"{kind}/update", is_refused, id=saved["id"], change=change)


def causes(symptom):
    return call("causes/list", symptom_id=symptom)


def check_trucks(smoke):
    query = {"search": "unit12", "filter": "", "sort": "", "page": 1, "page_size": 25}
    assert [(row["job"], row["truck"]) for row in call("repair_log/page", query=query)["rows"]] == [("J-100", "Unit 12")]
    for number, truck, history in [("J-101", "Unit 99", []), ("J-102", "Unit 12", ["J-100"])]:
        job = call("open_jobs/open", symptom_id=smoke, number=number, truck=truck)
        assert [other["number"] for other in call("open_jobs/one", id=job)["history"]] == history


def check_editing(symptoms):
    for title in ["Won't start", "Won’t start", "\u200b"]:
        assert edit("symptoms", symptoms[title], notes="Cold")["notes"] == "Cold"
    twin = call("symptoms/one", id=symptoms["Won’t start"]["id"])
    assert edit("symptoms", twin, title="Won’t crank")["title"] == "Won’t crank"

    smoke = symptoms["Black smoke"]["id"]
    assert edit("causes", causes(smoke)[3], minutes=45)["minutes"] == 45
    edit("causes", causes(smoke)[3], is_refused=True, title="\u200e")
    assert edit("causes", causes(smoke)[3], title="Stuck valve")["title"] == "Stuck valve"


with running_server(admin="fay@example.com", saved_book="book_with_twins.tar.gz"):
    sign_in("ann@example.com")
    symptoms = {symptom["details"]["title"]: symptom for symptom in call("symptoms/list")}
    assert sorted(symptoms) == ["Black smoke", "Won't start", "Won’t start", "\u200b"]
    smoke = symptoms["Black smoke"]["id"]
    assert [(cause["details"]["title"], cause["repairs"]) for cause in causes(smoke)] == [
        ("Blocked filter", 1), ("Split hose", 1), ("Worn turbo", 1), ("\u200b", 0)]
    check_trucks(smoke)
    check_editing(symptoms)

    for email, was, now in [("bo@example.com", "O’Neil", "Bo"), ("cy@example.com", "\u200e", "Cy")]:
        sign_in(email)
        for name in [was, now]:
            assert call("account/rename", change={"was": was, "now": name}) == name

    sign_in("fay@example.com")
    assert [(it["earlier"]["job"], it["later"]["job"]) for it in call("desk/waiting")["comebacks"]] == [("J-1", "J-2")]
