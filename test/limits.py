# Scenes that reach a limit of the service's, or a constraint of the database's.
import http.client
import json
import select
import time

from campus import LONGEST_TITLE, MAX_JOBS, PORTS, at_once, call, list_all, ok, used_and_held

LONGEST_CARD = "\N{CREDIT CARD}" * 64


def crowd_one_copy(campus):
    _, fay = campus.enrol("fay", "student")
    body = json.dumps({"printer_id": campus.printer_id, "title": "Essay", "pages": 1}).encode()
    headers = {"Authorization": f"Bearer {fay}", "Content-Type": "application/json", "Content-Length": len(body)}

    # These land on all of the copy's cores, and stay open until their last byte is sent. Just one is too many.
    connections = [http.client.HTTPConnection("127.0.0.1", PORTS[0], timeout=60) for _ in range(33)]
    for connection in connections:
        connection.request("POST", "/jobs", body[:-1], headers)
    [refused], _, _ = select.select([connection.sock for connection in connections], [], [], 30)

    assert campus.send(fay, 5)[0] == 429
    ok(campus.admin, "GET", "/quota")
    assert ok(fay, "GET", "/quota", turn=1)["held"] == 0

    for connection in connections:
        if connection.sock is not refused:
            connection.send(body[-1:])
    statuses = sorted(connection.getresponse().status for connection in connections)
    assert statuses == [201] * 32 + [429], statuses
    assert campus.send(fay, 5)[0] == 201 and used_and_held(fay) == (0, 37)


def refuse_bad_rows(campus):
    _, ann = campus.enrol("ann", "student")
    jobs = [campus.send(ann, 10)[1] for _ in range(2)]
    assert [campus.report(jobs[0], 3)["state"], jobs[1]["state"]] == ["stopped", "queued"]

    for constraint, statement in [
        ("within_quota", "update quota set held = allowance + granted + 1"),
        ("check constraint", "update print_job set printed = hold + 1"),
        ("known_state", "update print_job set state = 'paused'"),
        ("open_jobs_expire", "update print_job set state = 'queued'"),
        ("waits_without_printer", "update print_job set state = 'waiting' where state = 'queued'"),
        ("waits_without_printer", "update print_job set printer_id = null where state = 'queued'"),
    ]:
        assert constraint in campus.psql(statement).stderr, statement


def fill_a_term(campus):
    user_id, bo = campus.enrol("bo", "staff")
    ok(campus.admin, "POST", f"/users/{user_id}/grants", {"pages": 1_000_000, "reason": LONGEST_TITLE})
    status, first = campus.send(bo, 1, LONGEST_TITLE)
    assert status == 201
    campus.copy_only_job(user_id, MAX_JOBS - 11)

    began = time.monotonic()
    replies = at_once(12, lambda turn: campus.send(bo, 100_000, LONGEST_TITLE, turn))
    print(f"12 jobs at once in a full term took {time.monotonic() - began:.2f} s")
    jobs = [job for status, job in replies if status == 201]
    assert len(jobs) == 10, replies
    assert [body["code"] for status, body in replies if status != 201] == ["too_many_jobs"] * 2, replies

    assert campus.report(jobs[0], 1)["refund"] == 99_999
    assert ok(bo, "POST", f"/jobs/{jobs[1]['id']}/cancel")["refund"] == 100_000
    assert used_and_held(bo) == (1, MAX_JOBS - 10 + 800_000)
    assert len(ok(bo, "GET", "/jobs")["items"]) == len(ok(campus.printer, "GET", "/printer/jobs")["items"]) == 100

    began = time.monotonic()
    most = {"copies": 1_000_000}
    assert call(bo, "PATCH", f"/jobs/{jobs[2]['id']}", most)[1]["code"] == "over_quota"
    assert ok(bo, "PATCH", f"/jobs/{first['id']}", most)["hold"] == 1_000_000
    assert ok(bo, "PATCH", f"/jobs/{first['id']}", {"copies": 1}) == first
    print(f"three changes of copies in a full term took {time.monotonic() - began:.2f} s")

    # All of Bo's that are still queued move twice. The recall takes two other users' along with them.
    queued, others = MAX_JOBS - 2, 20
    for name in ["ann", "cy"]:
        _, user = campus.enrol(name, "student")
        assert [campus.send(user, 1)[0] for _ in range(10)] == [201] * 10
    place, key = campus.add_printer("Spare")
    ok(campus.admin, "PATCH", f"/users/{user_id}", {"card": LONGEST_CARD})
    assert [job["state"] for job in list_all(campus.printer, "/printer/jobs?")] == ["queued"] * (queued + others)
    began = time.monotonic()
    assert ok(campus.printer, "POST", "/printer/recall") == {"recalled": queued + others}
    assert ok(key, "POST", "/printer/release", {"card": LONGEST_CARD}, key="all") == {"released": queued}
    print(f"a recall and a tap of a full term took {time.monotonic() - began:.2f} s")
    assert [job["printer_id"] for job in list_all(bo, "/jobs?state=queued")] == [place] * queued
    assert used_and_held(bo) == (1, MAX_JOBS - 10 + 800_000)
