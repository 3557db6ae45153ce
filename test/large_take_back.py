#!/usr/bin/env python3
"""Takes back a survey that found 2,000 leaks and one that rechecked them, on two copies at once."""
from concurrent.futures import ThreadPoolExecutor

from harness import serving
from many_leaks import YEARLY, recheck_all, record_leaks

with serving(copies=2) as (first, second):
    recheck_all(second, record_leaks([first, second]), segment=10)
    filing = first.text("GET", "/reports/leaks.csv?text=exact")

    ids = [survey["id"] for survey in first.call("GET", "/segments/10/surveys")["items"]]
    with ThreadPoolExecutor(4) as pool:
        calls = [pool.submit(copy.status, "DELETE", f"/segments/10/surveys/{id}") for id in ids for copy in (first, second)]
    statuses = [call.result() for call in calls]
    assert sorted(statuses[:2]) == sorted(statuses[2:]) == [204, 404]

    assert first.call("GET", "/segments/10/surveys")["items"] == []
    assert first.call("GET", "/segments/10")["schedule"] == {"interval": YEARLY}
    assert first.status("DELETE", "/segments/10") == 409
    assert first.text("GET", "/reports/leaks.csv?text=exact") == filing
