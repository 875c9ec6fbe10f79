#!/usr/bin/env python3
"""Fills the built server with a large catalog, and has twenty runs race for the same licenses."""
import json
import os
import subprocess
import time
from concurrent.futures import ThreadPoolExecutor
from urllib import error, request

PICTURES = 2000
PICTURES_IN_EDITION = 600
LOGIN = {"email": "admin@example.com", "password": "a-password"}

browser = request.build_opener(request.ProxyHandler({}), request.HTTPCookieProcessor())


def call(export, **arguments):
    url = f"{os.environ['URL'].rstrip('/')}/_calls/{export}"
    sent = request.Request(url, json.dumps(arguments).encode(), {"content-type": "application/json"})
    with browser.open(sent, timeout=60) as reply:
        return json.load(reply)


def at_once(work, items):
    with ThreadPoolExecutor(20) as pool:
        return list(pool.map(work, items))


def add_picture(number, owner_id):
    picture = {"details": {"title": f"Picture {number}"}, "owner_id": owner_id}
    picture_id = call("pictures/add", picture=picture)
    dates = {"first_day": "2000-01-01", "last_day": "2999-12-31"}
    terms = {"territory": "worldwide", "copy_limit": 7500, **dates}
    call("licenses/add", picture_id=picture_id, details={"reference": "L", "terms": terms})
    return picture_id


def propose_edition(picture_ids):
    edition_id = call("editions/add", based_on=None, details={"title": "Book", "name": "1st"})
    call("editions/add_pictures", id=edition_id, picture_ids=picture_ids)
    printing = {"country": "kenya", "date": "2999-01-01", "copies": 1000}
    run_id = call("runs/propose", edition_id=edition_id, printing=printing)
    return call("run_reports/one", id=run_id)["order"]


def try_to_record(order):
    try:
        call("ledger/record", seen=order)
        return True
    except error.HTTPError as refusal:
        message = json.load(refusal)["message"]
        assert message.startswith("Nothing was recorded"), message
        return False


def timed(export):
    start = time.monotonic()
    result = call(export)
    print(f"{export} took {time.monotonic() - start:.3f} s")
    return result


def main():
    call("account/sign_in", **LOGIN)
    owners = at_once(lambda n: call("owners/add", details={"name": f"Owner {n}"}), range(200))
    pictures = at_once(lambda n: add_picture(n, owners[n % len(owners)]), range(PICTURES))
    orders = at_once(propose_edition, [pictures[:PICTURES_IN_EDITION]] * 20)

    assert sum(at_once(try_to_record, orders)) == 7
    printed = sorted(entry["standing"]["printed"] for entry in timed("register/list"))
    assert printed == [0] * (PICTURES - PICTURES_IN_EDITION) + [7000] * PICTURES_IN_EDITION
    assert sorted(run["status"] for run in timed("runs/list")) == ["blocked"] * 13 + ["recorded"] * 7
    assert sum(row["blocking_count"] for row in timed("requests/summaries")) == PICTURES_IN_EDITION
    assert len(timed("register/by_picture")) == PICTURES

    recorded = [row["run"] for row in call("runs/list") if row["status"] == "recorded"]
    start = time.monotonic()
    at_once(lambda run: call("ledger/cancel", seen=run, reason="Postponed"), recorded)
    print(f"canceling {len(recorded)} runs took {time.monotonic() - start:.3f} s")
    assert [entry["standing"]["printed"] for entry in call("register/list")] == [0] * PICTURES


settings = {**os.environ, "ADMIN_EMAIL": LOGIN["email"], "ADMIN_PASSWORD": LOGIN["password"]}
with subprocess.Popen([os.environ["PROGRAM"]], env=settings, stdout=subprocess.PIPE) as server:
    try:
        assert server.stdout.readline().startswith(b"ready")
        main()
    finally:
        server.terminate()
