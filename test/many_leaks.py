"""Records 60,000 overdue leaks through the routes, for the scripts that need them."""
import csv
import io
from concurrent.futures import ThreadPoolExecutor

SEGMENTS, LEAKS_EACH = 30, 2000  # That many leaks nearly fill a request.
YEARLY = {"count": 12, "unit": "months"}


def record_leaks(servers):
    """Returns the leaks, which were all found on 2020-01-01. Account 2 supervises their crew."""
    first = servers[0]
    for grade, days in [(1, 0), (2, 30), (3, 180)]:
        first.call("PUT", f"/grades/{grade}", {"interval": {"count": days, "unit": "days"}})
    sue = first.call("POST", "/accounts", {"name": "Sue", "role": "supervisor", "email": "s@gas.example"})
    crew = first.call("POST", "/crews", {"name": "North", "supervisor_id": sue["id"]})
    segments = [
        first.call("POST", "/segments", {"name": f"Main {n}", "crew_id": crew["id"], "interval": YEARLY})["id"]
        for n in range(1, SEGMENTS + 1)
    ]

    def survey(segment):
        found = [{"grade": 1 + n % 3, "location": f"#{n}"} for n in range(LEAKS_EACH)]
        body = {"surveyed_on": "2020-01-01", "leaks": found}
        return servers[segment % len(servers)].call("POST", f"/segments/{segment}/surveys", body)["leaks"]

    with ThreadPoolExecutor(4) as pool:
        leaks = [leak for found in pool.map(survey, segments) for leak in found]
    assert len(leaks) == SEGMENTS * LEAKS_EACH
    return leaks


def recheck_all(server, leaks, segment):
    """Rechecks each of the segment's leaks at grade 3, in one survey, which moves no deadline."""
    own = [leak for leak in leaks if leak["segment_id"] == segment]
    rechecks = [{"leak_id": leak["id"], "grade": 3} for leak in own]
    rechecked = server.call("POST", f"/segments/{segment}/surveys", {"rechecks": rechecks})["rechecked"]
    assert len(own) == LEAKS_EACH
    assert [(leak["id"], leak["deadline"]) for leak in rechecked] == [(leak["id"], leak["deadline"]) for leak in own]


def csv_rows(text):
    return list(csv.DictReader(io.StringIO(text)))
