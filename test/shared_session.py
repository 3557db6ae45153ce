#!/usr/bin/env python3
"""A browser signs in on one copy of the server, reads a long report on another, and signs out there."""
from harness import serving
from many_leaks import record_leaks


def browse(server, method, path, cookie="", form=None):
    headers = {"accept": "text/html", "cookie": cookie, "content-type": "application/x-www-form-urlencoded"}
    with server.request(method, path, form, headers) as reply:
        reply.read()
        return reply


with serving(copies=2) as (first, second):
    record_leaks([first, second])
    token = first.call("POST", "/accounts/2/token")["token"]
    cookie = browse(first, "POST", "/sign-in", form=f"token={token}").headers["set-cookie"].split(";")[0]
    assert browse(second, "GET", "/reports/overdue", cookie).status == 200
    assert browse(second, "POST", "/sign-out", cookie).headers["location"] == "/sign-in"
    assert browse(first, "GET", "/reports/overdue", cookie).headers["location"] == "/sign-in"
