#!/usr/bin/env python3
"""Reads the plan of 60,000 leaks as a page, while another copy of the server changes the work."""
import re
from datetime import date, timedelta

from harness import serving
from many_leaks import SEGMENTS, csv_rows, recheck_all, record_leaks

DAILY = {"count": 1, "unit": "days"}


def expected_work(server):
    """Goes by the filing. No two kinds of work are due on the same day here."""
    leaks = [row for row in csv_rows(server.text("GET", "/reports/leaks.csv?text=exact")) if not row["repaired_on"]]
    due = [(leak["deadline"], "repair", leak["grade"], int(leak["leak"])) for leak in leaks]
    for leak in leaks:
        if leak["grade"] == "3":
            day = date.fromisoformat(leak["graded_on"]) + timedelta(days=1)
            due.append((str(day), "recheck", "3", int(leak["leak"])))
    return [(day, kind, str(id)) for day, kind, _, id in sorted(due)] + [("2021-01-01", "survey", "")] * SEGMENTS


with serving(copies=2) as (first, second):
    leaks = record_leaks([first, second])
    first.call("POST", f"/leaks/{leaks[-1]['id']}/regrade", {"grade": 1, "graded_on": "2020-01-01"})
    first.call("POST", f"/leaks/{leaks[0]['id']}/repair", {})
    first.call("PUT", "/grades/3", {"interval": {"count": 180, "unit": "days"}, "recheck": DAILY})
    expected = expected_work(first)

    # One copy's `next` works on the other.
    start = first.call("GET", "/plan")
    items = start["items"] + second.call("GET", f"/plan?after={start['next']}")["items"]
    assert [(item["due_on"], item["kind"], str(item["leak_id"])) for item in items] == expected[:200]

    # The page's last item is this segment's first survey. It's deleted while the page is on its way,
    # and the rechecks that are made then move nothing in it.
    unsurveyed = first.call("POST", "/segments", {"name": "Spare", "crew_id": 1, "interval": DAILY})["id"]
    with first.streaming("/reports/plan") as page:
        assert second.status("DELETE", f"/segments/{unsurveyed}") == 204
        recheck_all(second, leaks, segment=10)
    assert re.findall(r"<td>([-\d]{10})[^<]*</td><td>(\w+)</td>\s*<td>(\d*)", page.decode()) == expected
    assert f"End of the plan: {len(expected):,} items." in page.decode()
