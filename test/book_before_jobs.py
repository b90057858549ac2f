#!/usr/bin/env python3
"""Starts the built server on book_before_jobs.tar.gz, which the build at commit 9490f30 saved. There
Ann had recorded J-1 for the hose on Unit 12, and had a private tick on the turbo."""
from client import call, running_server, sign_in

with running_server(admin="ann@example.com", saved_book="book_before_jobs.tar.gz"):
    sign_in("ann@example.com")
    smoke = call("symptoms/list")[0]["id"]
    causes = call("causes/list", symptom_id=smoke)
    assert [(cause["details"]["title"], cause["repairs"]) for cause in causes] == [
        ("Blocked filter", 0), ("Split hose", 1), ("Worn turbo", 0)]
    assert call("checklists/ticks", symptom_id=smoke)["ruled_out"] == [causes[2]["id"]]
    assert call("open_jobs/list") == []

    refusal = call("open_jobs/open", is_refused=True, symptom_id=smoke, number="J-1", truck="Unit 12")
    assert refusal["code"] == "existing_job", refusal
    job = call("open_jobs/open", symptom_id=smoke, number="J-2", truck="Unit 12")
    assert [other["number"] for other in call("open_jobs/one", id=job)["history"]] == ["J-1"]

    call("repairs/withdraw", job="J-1", report_id=call("repair_log/one", job="J-1")["reports"][0]["id"])
    assert call("repairs/look_up", number="J-1") is None
    assert call("open_jobs/one", id=job)["history"] == []
    assert [listed["number"] for listed in call("open_jobs/list")] == ["J-2"]
