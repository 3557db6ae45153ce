#!/usr/bin/env python3
"""Reads the overdue report and both forms of the CSV, with 60,000 leaks and two copies of the server."""
import re

from harness import serving
from many_leaks import csv_rows, record_leaks

with serving(copies=2) as (first, second):
    leaks = record_leaks([first, second])
    worst_first = [leak["id"] for leak in sorted(leaks, key=lambda leak: (leak["grade"], leak["id"]))]

    # The last leak becomes one of the worst while the page is on its way, and is still listed once.
    with first.streaming("/reports/overdue") as page:
        second.call("POST", f"/leaks/{worst_first[-1]}/regrade", {"grade": 1, "graded_on": "2020-01-01"})
    assert [int(found) for found in re.findall(r"<tr><td>(\d+)", page.decode())] == worst_first
    assert "End of the report: 60,000 overdue leaks." in page.decode()

    first.call("POST", f"/leaks/{worst_first[0]}/repair", {})
    rows = csv_rows(first.text("GET", "/reports/leaks.csv").removeprefix("\ufeff"))
    assert [int(row["leak"]) for row in rows] == sorted(worst_first)
    assert [int(row["leak"]) for row in rows if row["status"] != "overdue"] == [worst_first[0]]
    assert csv_rows(first.text("GET", "/reports/leaks.csv?text=exact")) == rows
