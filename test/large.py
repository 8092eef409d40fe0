#!/usr/bin/env python3
# Runs the built program, $PROGRAM, on a very long career and on the whole calendar.
import json
import os
import subprocess
from datetime import date, timedelta


def assess(awards, jobs, leave, on, withdrawn=(), options=()):
    history = {"qualifying": ["wharekura"], "withdrawn": withdrawn, "jobs": jobs, "leave": leave}
    record = json.dumps({"awards": awards, "history": history}, default=str)
    command = [os.environ["PROGRAM"], "--on", str(on), "--json", *options]
    done = subprocess.run(command, input=record, text=True, stdout=subprocess.PIPE, check=True)
    return json.loads(done.stdout)


def award(service_days, starts, deadline):
    terms = {"service_days": service_days, "starts": starts, "deadline": deadline}
    return {"name": "Tohu", "amount": 1000, **terms}


def job(first, last, percent, school="Awanui"):
    return {"school": school, "kind": "wharekura", "from": first, "to": last, "percent": percent}


def test_relief_teacher():
    # Each of 15,000 days is a half-time job of its own, and every tenth one is approved leave.
    days = [date(1990, 1, 1) + timedelta(n) for n in range(15_000)]
    jobs = [job(day, day, 50) for day in days]
    leave = [{"from": day, "to": day, "approved": day} for day in days[::10]]
    statement = assess([award(365, days[0], days[-1])] * 20, jobs, leave, days[-1])
    assert statement["remaining"] == 20 * 365 - 13_500 / 2, statement
    assert statement["awards"][-1]["deadline"] == str(days[-1] + timedelta(1_500)), statement


def test_many_late_decisions():
    # Each of 1,500 days of leave is approved on a date of its own, after all the teaching. Together
    # they let the first award reach 1,500 more days, but the others have had 950 of those.
    days = [date(1990, 1, 1) + timedelta(n) for n in range(15_000)]
    leave = [{"from": days[n], "to": days[n], "approved": days[-1 - n]} for n in range(1_500)]
    awards = [award(5_000, days[0], days[1_999])] + [award(50, days[0], days[-1])] * 19
    statement = assess(awards, [job(days[0], days[13_000], 100)], leave, days[-1])
    assert [each["served"] for each in statement["awards"]] == [500 + 550] + [50] * 19, statement


def test_many_new_awards():
    # Each of 200 awards is agreed on a date of its own, after all the teaching, and the last listed
    # is the first agreed. So the 10,000 days go to the second half of the list.
    days = [date(1990, 1, 1) + timedelta(n) for n in range(15_000)]
    awards = [{**award(100, days[0], days[-1]), "agreed": days[-1 - n]} for n in range(200)]
    statement = assess(awards, [job(days[0], days[9_999], 100)], [], days[-1])
    assert [each["served"] for each in statement["awards"]] == [0] * 100 + [100] * 100, statement


def test_withdrawal_ends_the_forecast():
    # None of these jobs has a last day. A forecast that went on to the year 9999 would take minutes.
    jobs = [job("2025-01-01", None, 100, f"Kura {n}") for n in range(15_000)]
    withdrawn = [{"kind": "wharekura", "from": "2025-03-01"}]
    statement = assess([award(365, "2025-01-01", "2026-12-31")], jobs, [], "2025-06-01", withdrawn)
    assert statement["remaining"] == 365 - 59 and statement["finishes"] is None, statement


def weekly(first, amount):
    return [{"on": first + timedelta(7 * week), "amount": amount} for week in reversed(range(522))]


def test_weekly_repayments():
    # Each of 20 awards has ten years of weekly repayments, which buy 522 of its 1,000 days, and 100
    # approvals each reach back over them. All the teaching comes afterward, and is enough for 7.
    days = [date(2015, 1, 1) + timedelta(n) for n in range(7_000)]
    awards = [{**award(1_000, days[0], days[-1]), "repayments": weekly(days[0], 1)}] * 20
    leave = [{"from": days[n], "to": days[n], "approved": days[-1 - n]} for n in range(100)]
    statement = assess(awards, [job(days[-7 * 478], None, 100)], leave, days[-1])
    assert [each["bought"] for each in statement["awards"]] == [522] * 20, statement
    assert [each["served"] for each in statement["awards"]] == [478] * 7 + [0] * 13, statement
    assert statement["price"] == 13 * 478, statement


def test_many_variations_after_a_paid_off():
    # Each of 2,000 days has 5 new amounts, of which only the last counts. The lowest is on day 1,000.
    days = [date(1990, 1, 1) + timedelta(n) for n in range(2_000)]
    amounts = [(day, [1, 2, 3, 4, 600 + abs(n - 1_000)]) for n, day in enumerate(days)]
    variations = [{"agreed": day, "amount": each} for day, listed in amounts for each in listed]
    paid = {"variations": variations, "paid_off": {"on": days[49], "amount": 1000}}
    awards = [{**award(100, days[0], days[-1]), **paid}]
    statement = assess(awards, [job(days[0], None, 100)], [], days[-1])
    assert statement["awards"][0]["overpaid"] == 700, statement


def test_credit_of_many_jobs():
    # Each of 15,000 jobs at 60% is for two days, and shares its first with the job before it.
    days = [date(1990, 1, 1) + timedelta(n) for n in range(15_001)]
    jobs = [job(first, last, 60) for first, last in zip(days, days[1:])]
    statement = assess([award(365, days[0], days[-1])], jobs, [], days[-1], options=["--jobs"])
    assert [each["credit"] for each in statement["jobs"]] == [1.2] + [1] * 14_999
    assert statement["credit"] == 15_000.2, statement["credit"]


def test_credit_of_whole_calendar():
    jobs = [job("0000-01-01", None, 60, f"Kura {n}") for n in range(3)]
    statement = assess([], jobs, [], "9999-12-31", options=["--jobs"])
    assert [each["credit"] for each in statement["jobs"]] == [2_191_455, 1_460_970, 0], statement
    assert statement["credit"] == 3_652_425, statement


def test_whole_calendar():
    first, last = "0000-01-01", "9999-12-31"
    statement = assess([award(3_652_425, first, last)], [job(first, None, 100)], [], last)
    assert statement["finishes"] == last and statement["price"] == 0, statement


test_relief_teacher()
test_many_late_decisions()
test_many_new_awards()
test_withdrawal_ends_the_forecast()
test_weekly_repayments()
test_many_variations_after_a_paid_off()
test_credit_of_many_jobs()
test_credit_of_whole_calendar()
test_whole_calendar()
