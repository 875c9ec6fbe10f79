#!/usr/bin/env python3
"""Fills the built server with a large catalog, and has twenty runs race for the same licenses.
Then it writes to an agency that owns all of an edition's pictures, and takes an agreement of 2,000
pictures through its whole life. The runs that win the race are given delivered figures."""
import json
import time
import timeit
from urllib import error

import built_server
from built_server import at_once

PICTURES = 2000
PICTURES_IN_EDITION = 600
RUNS_IN_LETTER = 40
PICTURES_IN_AGREEMENT = 2000


def call(export, **arguments):
    # A call that grows with more than one edition's ids will one day be too large for the server.
    # A recording names each picture and its license.
    ids = PICTURES_IN_EDITION * (2 if export == "ledger/record" else 1)
    if export in ("agreements/add", "agreements/add_pictures", "forecasts/of_entry"):
        ids = PICTURES_IN_AGREEMENT
    size = len(json.dumps(arguments))
    assert size < 50 * ids, f"{export} sends {size:,} bytes"
    return built_server.call(export, **arguments)


def add_picture(number, owner_id):
    picture = {"details": {"title": f"Picture {number}"}, "owner_id": owner_id}
    picture_id = call("pictures/add", picture=picture)
    dates = {"first_day": "2000-01-01", "last_day": "2999-12-31"}
    terms = {"territory": "worldwide", "copy_limit": 7500, **dates}
    call("licenses/add", picture_id=picture_id, details={"reference": "L", "terms": terms})
    return picture_id


def add_edition(picture_ids):
    edition_id = call("editions/add", based_on=None, details={"title": "Book", "name": "1st"})
    call("editions/add_pictures", id=edition_id, picture_ids=picture_ids)
    return edition_id


def printing_of(copies):
    return {"country": "kenya", "date": "2999-01-01", "copies": copies}


def propose(edition_id, copies):
    return call("runs/propose", edition_id=edition_id, printing=printing_of(copies))


def propose_edition(picture_ids):
    report = call("run_reports/one", id=propose(add_edition(picture_ids), 1000))
    covered = report["finding"]["proposal"]["covered"]
    return {"seen": report["order"], "license_ids": [it["license"]["id"] for it in covered]}


def try_to_record(order):
    try:
        call("ledger/record", **order)
        return True
    except error.HTTPError as refusal:
        message = json.load(refusal)["message"]
        assert message.startswith("Nothing was recorded"), message
        return False


def timed(export, **arguments):
    start = time.monotonic()
    result = call(export, **arguments)
    print(f"{export} took {time.monotonic() - start:.3f} s")
    return result


def try_to_deliver(run, copies):
    try:
        call("deliveries/enter", seen={"run_id": run["id"], "count": 0}, copies=copies)
        return True
    except error.HTTPError as refusal:
        faults = json.load(refusal)["message"].splitlines()[1:]
        assert len(faults) == PICTURES_IN_EDITION, faults[:1]
        return False


def race_for_last_copies(recorded):
    """Each license has 500 copies left, which is enough for two runs to be 200 over."""
    are_saved = at_once(lambda run: try_to_deliver(run, 1200), recorded)
    assert sum(are_saved) == 2
    run_id = recorded[are_saved.index(True)]["id"]
    timed("deliveries/enter", seen={"run_id": run_id, "count": 1}, copies=1300)
    printed = sorted(entry["standing"]["printed"] for entry in call("register/list"))
    assert printed == [0] * (PICTURES - PICTURES_IN_EDITION) + [7500] * PICTURES_IN_EDITION


def race_for_licenses():
    owners = at_once(lambda n: call("owners/add", details={"name": f"Owner {n}"}), range(200))
    pictures = at_once(lambda n: add_picture(n, owners[n % len(owners)]), range(PICTURES))
    orders = at_once(propose_edition, [pictures[:PICTURES_IN_EDITION]] * 20)

    assert sum(at_once(try_to_record, orders)) == 7
    printed = sorted(entry["standing"]["printed"] for entry in timed("register/list"))
    assert printed == [0] * (PICTURES - PICTURES_IN_EDITION) + [7000] * PICTURES_IN_EDITION
    assert sorted(run["status"] for run in timed("runs/list")) == ["blocked"] * 13 + ["recorded"] * 7
    assert sum(row["blocking_count"] for row in timed("requests/summaries")) == PICTURES_IN_EDITION
    assert len(timed("register/by_picture")) == PICTURES

    recorded = [row["run"] for row in call("runs/list") if row["status"] == "recorded"]
    race_for_last_copies(recorded)
    start = time.monotonic()
    at_once(lambda run: call("ledger/cancel", seen=run, reason="Postponed"), recorded)
    print(f"canceling {len(recorded)} runs took {time.monotonic() - start:.3f} s")
    assert [entry["standing"]["printed"] for entry in call("register/list")] == [0] * PICTURES


def seconds_for(export, **arguments):
    """The best of three tries, so that a busy moment on this machine doesn't count."""
    return min(timeit.repeat(lambda: call(export, **arguments), number=1, repeat=3))


def time_each(queries):
    return {export: seconds_for(export, **arguments) for export, arguments in queries.items()}


def write_to_agency():
    agency = call("owners/add", details={"name": "Agency"})
    pictures = at_once(lambda n: add_picture(n, agency), range(PICTURES_IN_EDITION))
    edition_id = add_edition(pictures)
    run_ids = at_once(lambda n: propose(edition_id, 10_000 + n), range(RUNS_IN_LETTER))

    # These are all the queries that read an owner's row for each item of a list.
    queries = {
        "editions/pictures_of": {"id": edition_id},
        "owners/cards": {},
        "pictures/list": {},
        "register/by_picture": {},
        "register/list": {},
        "requests/of_owner": {"owner_id": agency},
        "requests/summaries": {},
        "run_reports/one": {"id": run_ids[0]},
        "runs/list": {},
        "runs/of_edition": {"edition_id": edition_id},
        "verdicts/try_run": {"edition_id": edition_id, "printing": printing_of(10_000)},
    }
    before = time_each(queries)
    call("requests/mark_asked", seen=call("requests/of_owner", owner_id=agency)["request"])
    waiting = call("requests/of_owner", owner_id=agency)["waiting"]
    assert sum(bool(it.get("asked_at")) for it in waiting) == RUNS_IN_LETTER

    after = time_each(queries)
    slowed = [
        f"{export} from {before[export]:.2f} s to {after[export]:.2f} s"
        for export in queries
        if after[export] > 3 * before[export] + 0.1
    ]
    assert not slowed, f"the letter slowed {', '.join(slowed)}"


def terms_for(copy_limit):
    dates = {"first_day": "2000-01-01", "last_day": "2999-12-31"}
    terms = {"territory": "worldwide", "copy_limit": copy_limit, **dates}
    return {"reference": "A", "terms": terms}


def refusal_of(export, **arguments):
    try:
        call(export, **arguments)
    except error.HTTPError as refusal:
        return json.load(refusal)["message"]
    raise AssertionError(f"{export} wasn't refused")


def sign_large_agreement():
    owner = call("owners/add", details={"name": "Large agency"})
    titles = [f"{n} {'long ' * 39}" for n in range(PICTURES_IN_AGREEMENT)]
    forms = [{"details": {"title": title}, "owner_id": owner} for title in titles]
    pictures = at_once(lambda form: call("pictures/add", picture=form), forms)
    edition_id = add_edition(pictures[:PICTURES_IN_EDITION])
    run_ids = at_once(lambda n: propose(edition_id, 991 + n), range(20))

    entry = {"owner_id": owner, "picture_ids": pictures, "details": terms_for(1000)}
    assert len(timed("forecasts/of_entry", **entry)["accepted"]["cleared"]) == 10
    id = timed("agreements/add", **entry)
    faults = refusal_of("agreements/add", **entry).splitlines()[1:]
    assert [fault.split("”")[0] for fault in faults] == [f"“{title}" for title in titles]

    report = call("run_reports/one", id=run_ids[0])
    shown = [it["license"]["id"] for it in report["finding"]["proposal"]["covered"]]
    call("ledger/record", seen=report["order"], license_ids=shown)
    forecast = timed("forecasts/of_amendment", id=id, details=terms_for(2000))
    assert len(forecast["accepted"]["cleared"]) == 18
    timed("agreements/amend", id=id, change={"was": terms_for(1000), "now": terms_for(2000)})

    report = timed("agreements/one", id=id)
    unused = PICTURES_IN_AGREEMENT - PICTURES_IN_EDITION
    standings = [it["standing"] for it in report["entries"]]
    assert [it["printed"] for it in standings] == [991] * PICTURES_IN_EDITION + [0] * unused
    assert all(it["license"]["details"] == terms_for(2000) for it in standings)
    timed("agreements/set_withdrawn", seen=report["agreement"], is_withdrawn=True)
    entries = call("agreements/one", id=id)["entries"]
    assert {it["standing"]["status"] for it in entries} == {"withdrawn"}

    entry = {**entry, "picture_ids": pictures[:1], "details": {**terms_for(5), "reference": "B"}}
    seen = call("agreements/one", id=call("agreements/add", **entry))["agreement"]
    timed("agreements/add_pictures", seen=seen, picture_ids=pictures[1:])
    timed("agreements/delete", seen={"agreement": seen, "picture_count": PICTURES_IN_AGREEMENT})
    assert len(call("agreements/of_owner", owner_id=owner)) == 1


with built_server.signed_in():
    race_for_licenses()
    write_to_agency()
    sign_large_agreement()
