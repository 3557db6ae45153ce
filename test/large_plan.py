#!/usr/bin/env python3
"""Follows `next` through the plan of 40 crews, with 20,000 segments and 60,000 open leaks."""
import http.client
import json
import os
import re
import subprocess
import time

TOKEN = "a token for this script alone"
server_connection = http.client.HTTPConnection("127.0.0.1", int(os.environ["PORT"]), timeout=60)


def get(path):
    server_connection.request("GET", path, headers={"authorization": f"Bearer {TOKEN}"})
    reply = server_connection.getresponse()
    body = reply.read().decode()
    assert reply.status == 200, (path, reply.status, body)
    return body


def wait_until_up():
    for _ in range(600):
        try:
            return get("/healthz")
        except OSError:
            server_connection.close()
            time.sleep(0.1)
    raise SystemExit("the server didn't start")


# Rows are added in SQL, which the database checks as usual, since 40,000 requests would be slow.
def run_sql(statements):
    subprocess.run(["psql", "-Xq", "-c", statements, os.environ["DATABASE_URL"]], check=True)


def set_up():
    run_sql("""
        insert into grade values (1, 0, 'days', 1, 'days'), (2, 30, 'days', 7, 'days'), (3, 6, 'months', 1, 'months');
        insert into account (name, role, email) values ('Sue', 'supervisor', 's@gas.example');
        insert into crew (name, supervisor_id) select 'Crew ' || n, 2 from generate_series(1, 40) n
    """)


def add_segments(first, last, day):
    """Segment n is surveyed on `day`, which is SQL, and has a leak of each grade."""
    run_sql(f"""
        insert into segment (id, name, crew_id, interval_count, interval_unit, last_surveyed_on, next_survey_on)
          select n, 'Main ' || n, 1 + n % 40, 12, 'months', {day}, end_of_interval({day}, 12, 'months')
          from generate_series({first}, {last}) n;
        insert into survey (segment_id, surveyed_on, surveyed_by)
          select id, last_surveyed_on, 1 from segment where id >= {first} and last_surveyed_on is not null;
        insert into leak (segment_id, survey_id, location, found_on, found_grade, graded_on, grade, deadline)
          select segment_id, id, 'x', surveyed_on, number, surveyed_on, number,
            end_of_interval(surveyed_on, interval_count, interval_unit)
          from survey, grade where segment_id >= {first} order by id
    """)


def read_pages(path):
    items, after = [], ""
    while after is not None:
        page = json.loads(get(f"{path}&after={after}"))
        items += page["items"]
        after = page.get("next")
    return items


def check_plan():
    began = time.monotonic()
    items = read_pages("/plan?")
    seconds = time.monotonic() - began
    assert seconds < 60, f"{len(items):,} items took {seconds:.0f} s"

    row = r"<td>([-\d]{10})[^<]*</td><td>(\w+)</td>\s*<td>(\d*)</td>.*?<td>(Main \d+)"
    listed = [(item["due_on"], item["kind"], str(item.get("leak_id", "")), item["segment_name"]) for item in items]
    assert len(listed) > 100_000 and listed == re.findall(row, get("/reports/plan"), re.DOTALL)


settings = {"ADMIN_TOKEN": TOKEN, "TIME_ZONE": "UTC", "SMTP": "log", "MAIL_FROM": "leaks@gas.example"}
server = subprocess.Popen([os.environ["PROGRAM"]], env={**os.environ, **settings})
try:
    wait_until_up()
    set_up()
    add_segments(1, 20_000, "current_date - 1 - n * 7919 % 730")
    check_plan()
finally:
    server.terminate()
    server.wait()
