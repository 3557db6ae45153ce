#!/usr/bin/env python3
"""Records 60,000 overdue leaks through two copies of the built server, and reads the reports.

It then reads their plan, while a survey rechecks 2,000 of them, and takes that survey back.
A browser that signs in on one copy also reads them on the other, and signs out there.
"""
import csv
import http.client
import io
import json
import os
import re
import subprocess
import time
import urllib.error
import urllib.request
from concurrent.futures import ThreadPoolExecutor
from datetime import date, timedelta

TOKEN = "a token for this script alone"
SEGMENTS, LEAKS_EACH = 30, 2000  # That many leaks nearly fill a request.
PORTS = [int(os.environ["PORT"]), int(os.environ["PORT"]) + 1]


def send(method, path, body=None, copy=0):
    request = urllib.request.Request(
        f"http://127.0.0.1:{PORTS[copy % 2]}{path}",
        method=method,
        data=None if body is None else json.dumps(body, separators=(",", ":")).encode(),
        headers={"authorization": f"Bearer {TOKEN}", "content-type": "application/json"},
    )
    return urllib.request.urlopen(request, timeout=60)


def call(*args, **named):
    with send(*args, **named) as reply:
        return json.load(reply)


def wait_until_up(copy):
    for _ in range(600):
        try:
            return send("GET", "/healthz", copy=copy).close()
        except OSError:
            time.sleep(0.1)
    raise SystemExit("the server didn't start")


def set_up():
    for grade, days in [(1, 0), (2, 30), (3, 180)]:
        call("PUT", f"/grades/{grade}", {"interval": {"count": days, "unit": "days"}})
    sue = call("POST", "/accounts", {"name": "Sue", "role": "supervisor", "email": "s@gas.example"})
    crew = call("POST", "/crews", {"name": "North", "supervisor_id": sue["id"]})
    yearly = {"count": 12, "unit": "months"}
    return [
        call("POST", "/segments", {"name": f"Main {n}", "crew_id": crew["id"], "interval": yearly})["id"]
        for n in range(SEGMENTS)
    ]


def survey(segment):
    leaks = [{"grade": 1 + n % 3, "location": f"#{n}"} for n in range(LEAKS_EACH)]
    body = {"surveyed_on": "2020-01-01", "leaks": leaks}
    return call("POST", f"/segments/{segment}/surveys", body, copy=segment)["leaks"]


def check():
    with ThreadPoolExecutor(4) as pool:
        leaks = [leak for found in pool.map(survey, set_up()) for leak in found]
    assert len(leaks) == SEGMENTS * LEAKS_EACH
    worst_first = [leak["id"] for leak in sorted(leaks, key=lambda leak: (leak["grade"], leak["id"]))]

    # The last leak becomes one of the worst while the page is on its way, and is still listed once.
    with send("GET", "/reports/overdue") as reply:
        assert reply.headers["transfer-encoding"] == "chunked"
        page = reply.read(1000)
        call("POST", f"/leaks/{worst_first[-1]}/regrade", {"grade": 1, "graded_on": "2020-01-01"}, copy=1)
        page = (page + reply.read()).decode()
    assert [int(found) for found in re.findall(r"<tr><td>(\d+)", page)] == worst_first
    assert "End of the report: 60,000 overdue leaks." in page

    call("POST", f"/leaks/{worst_first[0]}/repair", {})
    with send("GET", "/reports/leaks.csv") as reply:
        rows = list(csv.DictReader(io.StringIO(reply.read().decode("utf-8-sig"))))
    assert [int(row["leak"]) for row in rows] == sorted(worst_first)
    assert [int(row["leak"]) for row in rows if row["status"] != "overdue"] == [worst_first[0]]

    with send("GET", "/reports/leaks.csv?text=exact") as reply:
        assert list(csv.DictReader(io.StringIO(reply.read().decode("utf-8")))) == rows


def check_plan():
    daily = {"count": 1, "unit": "days"}
    call("PUT", "/grades/3", {"interval": {"count": 180, "unit": "days"}, "recheck": daily})
    with send("GET", "/reports/leaks.csv?text=exact") as reply:
        leaks = [row for row in csv.DictReader(io.StringIO(reply.read().decode())) if not row["repaired_on"]]

    # No two kinds of work are due on the same day here.
    due = [(leak["deadline"], "repair", leak["grade"], int(leak["leak"])) for leak in leaks]
    for leak in leaks:
        if leak["grade"] == "3":
            day = date.fromisoformat(leak["graded_on"]) + timedelta(days=1)
            due.append((str(day), "recheck", "3", int(leak["leak"])))
    expected = [(day, kind, str(id)) for day, kind, _, id in sorted(due)]
    expected += [("2021-01-01", "survey", "")] * SEGMENTS

    first = call("GET", "/plan")
    second = call("GET", f"/plan?after={first['next']}", copy=1)
    listed = [(item["due_on"], item["kind"], str(item["leak_id"])) for item in first["items"] + second["items"]]
    assert listed == expected[:200]

    # The page's last item is this segment's first survey. It's deleted while the page is on its way,
    # and the rechecks that are made then move nothing in it.
    unsurveyed = call("POST", "/segments", {"name": "Spare", "crew_id": 1, "interval": daily})["id"]
    rechecks = [{"leak_id": int(leak["leak"]), "grade": 3} for leak in leaks if leak["segment"] == "Main 9"]
    with send("GET", "/reports/plan") as reply:
        assert reply.headers["transfer-encoding"] == "chunked"
        page = reply.read(1000)
        send("DELETE", f"/segments/{unsurveyed}", copy=1).close()
        rechecked = call("POST", "/segments/10/surveys", {"rechecks": rechecks}, copy=1)["rechecked"]
        page = (page + reply.read()).decode()
    assert re.findall(r"<td>([-\d]{10})[^<]*</td><td>(\w+)</td>\s*<td>(\d*)", page) == expected
    assert f"End of the plan: {len(expected):,} items." in page

    deadlines = {int(leak["leak"]): leak["deadline"] for leak in leaks}
    assert len(rechecks) == LEAKS_EACH
    assert [(leak["id"], leak["deadline"]) for leak in rechecked] == [
        (recheck["leak_id"], deadlines[recheck["leak_id"]]) for recheck in rechecks
    ]


def status_of(*args, **named):
    try:
        with send(*args, **named) as reply:
            return reply.status
    except urllib.error.HTTPError as refusal:
        return refusal.code


def exact_filing():
    with send("GET", "/reports/leaks.csv?text=exact") as reply:
        return reply.read()


def check_taking_back():
    # One of these surveys found 2,000 leaks, and the other rechecked them. Both copies take back each.
    filing = exact_filing()
    ids = [survey["id"] for survey in call("GET", "/segments/10/surveys")["items"]]
    calls = [(f"/segments/10/surveys/{id}", copy) for id in ids for copy in range(2)]
    with ThreadPoolExecutor(4) as pool:
        statuses = list(pool.map(lambda sent: status_of("DELETE", sent[0], copy=sent[1]), calls))
    assert sorted(statuses[:2]) == sorted(statuses[2:]) == [204, 404]

    assert call("GET", "/segments/10/surveys")["items"] == []
    assert call("GET", "/segments/10")["schedule"] == {"interval": {"count": 12, "unit": "months"}}
    assert status_of("DELETE", "/segments/10") == 409
    assert exact_filing() == filing


def browse(method, path, copy, cookie="", form=None):
    connection = http.client.HTTPConnection("127.0.0.1", PORTS[copy], timeout=60)
    headers = {"accept": "text/html", "cookie": cookie, "content-type": "application/x-www-form-urlencoded"}
    connection.request(method, path, form, headers)
    reply = connection.getresponse()
    reply.read()
    connection.close()
    return reply


def check_session():
    token = call("POST", "/accounts/2/token")["token"]
    cookie = browse("POST", "/sign-in", 0, form=f"token={token}").headers["set-cookie"].split(";")[0]
    assert browse("GET", "/reports/overdue", 1, cookie).status == 200
    assert browse("POST", "/sign-out", 1, cookie).headers["location"] == "/sign-in"
    assert browse("GET", "/reports/overdue", 0, cookie).headers["location"] == "/sign-in"


settings = {"ADMIN_TOKEN": TOKEN, "TIME_ZONE": "UTC", "SMTP": "log", "MAIL_FROM": "leaks@gas.example"}
servers = [
    subprocess.Popen([os.environ["PROGRAM"]], env={**os.environ, **settings, "PORT": str(port)})
    for port in PORTS
]
try:
    wait_until_up(0)
    wait_until_up(1)
    check()
    check_plan()
    check_taking_back()
    check_session()
finally:
    for server in servers:
        server.terminate()
    for server in servers:
        server.wait()
