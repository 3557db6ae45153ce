#!/usr/bin/env python3
"""Follows `next` through the plan of 40 crews, with 20,000 segments and 60,000 open leaks.

It then does so with more work, much of which is due on the same days.
"""
import os
import re
import subprocess
import time

from harness import serving


# Rows are added in SQL, which the database checks as usual, since 40,000 requests would be slow.
def run_sql(statements):
    command = ["psql", "-XqAt", "-c", statements, os.environ["DATABASE_URL"]]
    return subprocess.check_output(command, text=True).strip()


def set_up():
    run_sql("""
        insert into grade values (1, 0, 'days', 1, 'days'), (2, 30, 'days', 7, 'days'), (3, 6, 'months', 1, 'months');
        insert into account (name, role, email) values ('Sue', 'supervisor', 's@gas.example');
        insert into crew (name, supervisor_id) select 'Crew ' || n, 2 from generate_series(1, 40) n;
        alter table segment set (autovacuum_enabled = false);
        alter table leak set (autovacuum_enabled = false)
    """)


def add_segments(first, last, day):
    """Segment n is surveyed on `day`, which is SQL, and has a leak of each grade."""
    run_sql(f"""
        insert into segment (id, name, crew_id, interval_count, interval_unit, last_surveyed_on, next_survey_on)
          select n, 'Main ' || n, 1 + n % 40, 12, 'months', {day}, end_of_interval({day}, 12, 'months')
          from generate_series({first}, {last}) n;
        insert into survey (segment_id, surveyed_on, surveyed_by)
          select id, last_surveyed_on, 1 from segment where id >= {first} and last_surveyed_on is not null;
        insert into leak (segment_id, survey_id, location, found_on, found_grade, graded_on, grade, deadline)
          select segment_id, id, 'x', surveyed_on, number, surveyed_on, number,
            end_of_interval(surveyed_on, interval_count, interval_unit)
          from survey, grade where segment_id >= {first} order by id
    """)


def read_pages(server):
    items, after = [], ""
    while after is not None:
        page = server.call("GET", f"/plan?after={after}")
        items += page["items"]
        after = page.get("next")
    return items


def rows_read():
    # A connection has reported all that it read once it has ended.
    others = "select count(*) from pg_stat_activity where datname = current_database() and usename = current_user"
    for _ in range(100):
        if run_sql(others) == "1":
            return int(run_sql("select tup_returned from pg_stat_database where datname = current_database()"))
        time.sleep(0.1)
    raise SystemExit("the server's connections didn't end")


def check_plan(what):
    before = rows_read()
    with serving() as [server]:
        began = time.monotonic()
        items = read_pages(server)
        seconds = time.monotonic() - began
        page = server.text("GET", "/reports/plan")

    # Unlike the time, this doesn't depend on the machine. If a page's work grew with the plan, it
    # would be in the hundreds.
    each = (rows_read() - before) / len(items)
    outcome = f"{what}: {len(items):,} items took {seconds:.1f} s, and {each:.0f} rows were read for each"
    print(outcome)
    assert each < 50 and seconds < 60, outcome

    row = r"<td>([-\d]{10})[^<]*</td><td>(\w+)</td>\s*<td>(\d*)</td>.*?<td>(Main \d+)"
    listed = [(item["due_on"], item["kind"], str(item.get("leak_id", "")), item["segment_name"]) for item in items]
    assert len(listed) > 100_000 and listed == re.findall(row, page, re.DOTALL)


with serving():
    set_up()

# Postgres plans a query by its statistics, so these have none, then old ones and then fresh ones.
add_segments(1, 20_000, "current_date - 1 - n * 7919 % 730")
check_plan("surveys over two years")

add_segments(20_001, 26_000, "date '2025-01-28' + n % 4")
add_segments(26_001, 40_000, "null::date")
check_plan("with thousands more that are due on one day")

run_sql("analyze grade, crew, segment, leak")
check_plan("with fresh statistics")
