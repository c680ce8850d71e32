#!/usr/bin/env python3
# Runs scenes on two copies of the built server that share a database, by the real clock. They cover
# races between the copies, expiry under load, and the largest inputs.
#
#     run.py [SCENE ...]
#
# It runs the scenes that are named, or else all of them. Each starts afresh, and needs no other.
# It's given the program in PROGRAM, a free port in PORT, and a database in DATABASE_URL.
import http.client
import json
import os
import random
import select
import socket
import subprocess
import sys
import threading
import time
from concurrent.futures import ThreadPoolExecutor
from contextlib import contextmanager
from datetime import datetime, timedelta, timezone

PORTS = [int(os.environ["PORT"]), int(os.environ["PORT"]) + 1]
PASSWORD = "a password for this test"
MAX_JOBS = 5000
BACKLOG_SECONDS = int(os.environ.get("BACKLOG_SECONDS", 9))
LONGEST_TITLE = "\N{PRINTER}" * 200
LONGEST_CARD = "\N{CREDIT CARD}" * 64


def call(token, method, path, body=None, turn=0, key=None):
    """Returns the reply's status and JSON. Odd turns go to the second copy."""
    headers = {"Content-Type": "application/json"}
    if token:
        headers["Authorization"] = f"Bearer {token}"
    if key:
        headers["Idempotency-Key"] = key
    connection = http.client.HTTPConnection("127.0.0.1", PORTS[turn % 2], timeout=60)
    connection.request(method, path, None if body is None else json.dumps(body), headers)
    reply = connection.getresponse()
    text = reply.read()
    connection.close()
    return reply.status, json.loads(text) if text else None


def ok(*args, **options):
    status, body = call(*args, **options)
    assert 200 <= status < 300, (args[1:3], status, body)
    return body


def at_once(count, step):
    with ThreadPoolExecutor(count) as pool:
        return list(pool.map(step, range(count)))


@contextmanager
def repeating(connections, request):
    """Keeps making a request. Yields a list, which gets each reply and the time when it was asked for."""
    replies, stop = [], threading.Event()

    def repeat():
        while not stop.is_set():
            replies.append((time.time(), request()))

    with ThreadPoolExecutor(connections) as pool:
        runs = [pool.submit(repeat) for _ in range(connections)]
        try:
            yield replies
        finally:
            stop.set()
    for run in runs:
        run.result()


def log_in(name):
    return ok(None, "POST", "/login", {"name": name, "password": PASSWORD})["token"]


def used_and_held(user):
    quota = ok(user, "GET", "/quota")
    return quota["used"], quota["held"]


def list_all(token, path):
    """`path` ends with its query, which may be empty."""
    page = ok(token, "GET", path)
    items = page["items"]
    while page.get("next"):
        page = ok(token, "GET", f"{path}&after={page['next']}")
        items += page["items"]
    return items


def sleep_until(moment):
    time.sleep(max(moment - time.time(), 0))


def wait_for_totals(user, totals, deadline):
    while (shown := used_and_held(user)) != totals:
        assert time.time() < deadline, shown
        time.sleep(0.1)


def ending(job):
    return job["state"], job["printed"], job.get("refund")


class Campus:
    """Two running copies, with a term, an admin and a printer. `admin` and `printer` are their tokens."""

    def __init__(self, schema):
        self.schema = schema
        self.servers = []

    def set_up(self):
        self.start_servers()
        self.admin = log_in("root")
        now = datetime.now(timezone.utc)
        dates = {"starts_at": (now - timedelta(1)).isoformat(), "ends_at": (now + timedelta(90)).isoformat()}
        ok(self.admin, "POST", "/terms", {"name": "Spring", **dates, "student_pages": 100, "staff_pages": 1_000_000})
        self.printer_id, self.printer = self.add_printer("Library")

    def start_servers(self):
        url = os.environ["DATABASE_URL"]
        url += f"{'&' if '?' in url else '?'}schema={self.schema}"
        for port in PORTS:
            settings = {"DATABASE_URL": url, "PORT": str(port), "ADMIN_NAME": "root", "ADMIN_PASSWORD": PASSWORD}
            self.servers.append(subprocess.Popen([os.environ["PROGRAM"]], env={**os.environ, **settings}))
            wait_until_listening(self.servers[-1], port)

    def kill_servers(self):
        while self.servers:
            server = self.servers.pop()
            server.kill()
            server.wait()

    def enrol(self, name, kind):
        """Returns the user's id and token."""
        added = ok(self.admin, "POST", "/users", {"name": name, "kind": kind})
        ok(None, "POST", "/password", {"code": added["code"], "password": PASSWORD})
        return added["id"], log_in(name)

    def add_printer(self, name):
        """Returns the printer's id and key."""
        added = ok(self.admin, "POST", "/printers", {"name": name})["id"]
        return added, ok(self.admin, "POST", f"/printers/{added}/key", {"password": PASSWORD})["key"]

    def send(self, user, pages, title="Essay", turn=0):
        return call(user, "POST", "/jobs", {"printer_id": self.printer_id, "title": title, "pages": pages}, turn)

    def report(self, job, printed, turn=0):
        body = {"printed": printed, "is_final": True}
        return ok(self.printer, "POST", f"/printer/jobs/{job['id']}/report", body, turn)

    def psql(self, statement):
        in_schema = f"set search_path = {self.schema}"
        command = ["psql", os.environ["DATABASE_URL"], "-qAt", "-c", in_schema, "-c", statement]
        return subprocess.run(command, capture_output=True, text=True)

    def commit(self, statement):
        done = self.psql(statement)
        assert done.returncode == 0, done.stderr

    def copy_only_job(self, user_id, copies):
        """Sending thousands would take minutes, so this copies the user's one job, which has one page."""
        columns = "user_id, term_id, printer_id, title, pages, copies, hold, printed, state, sent_at, expires_at"
        self.commit(f"""
            insert into print_job ({columns})
            select {columns} from print_job, generate_series(1, {copies}) where user_id = '{user_id}';
            update quota set held = held + {copies} where user_id = '{user_id}'""")

    def set_due(self, job, due):
        self.commit(f"update print_job set expires_at = to_timestamp({due}) where id = {job['id']}")


def wait_until_listening(server, port):
    while server.poll() is None:
        try:
            socket.create_connection(("127.0.0.1", port)).close()
            return
        except ConnectionRefusedError:
            time.sleep(0.05)
    raise AssertionError("the server didn't start")


@contextmanager
def new_campus(schema):
    """Its tables are in a schema of their own, which is dropped afterward."""
    campus = Campus(schema)
    campus.commit(f"create schema {schema}")
    try:
        campus.set_up()
        yield campus
    finally:
        campus.kill_servers()
        campus.commit(f"drop schema {schema} cascade")


def race_two_copies(campus):
    _, ann = campus.enrol("ann", "student")
    replies = at_once(40, lambda turn: campus.send(ann, 7, turn=turn))
    assert sorted(status for status, _ in replies) == [201] * 14 + [409] * 26, replies
    assert used_and_held(ann) == (0, 98)

    # Each job's last report goes to both copies, and only one of them counts.
    jobs = [job for status, job in replies if status == 201]
    ended = at_once(28, lambda turn: campus.report(jobs[turn // 2], 2 + turn % 2, turn))
    assert ended[0::2] == ended[1::2], ended
    used = sum(7 - job["refund"] for job in ended[0::2])
    assert used_and_held(ann) == (used, 0)

    campus.kill_servers()
    campus.start_servers()
    assert used_and_held(ann) == (used, 0)


def expire_on_two_copies(campus):
    _, cy = campus.enrol("cy", "student")
    jobs = [campus.send(cy, 10)[1] for _ in range(10)]
    for job in jobs:
        ok(campus.printer, "POST", f"/printer/jobs/{job['id']}/report", {"printed": 3})

    # Half of them come due now, by the real clock, and both copies' timers are looking.
    campus.commit(f"update print_job set expires_at = now() where id between {jobs[0]['id']} and {jobs[4]['id']}")
    wait_for_totals(cy, (15, 50), time.time() + 10)
    states = [ok(cy, "GET", f"/jobs/{job['id']}")["state"] for job in jobs]
    assert states == ["expired"] * 5 + ["printing"] * 5, states


def expire_among_a_backlog(campus):
    ivy_id, ivy = campus.enrol("ivy", "staff")
    (_, kay), (_, lee) = campus.enrol("kay", "student"), campus.enrol("lee", "student")
    jobs = [campus.send(user, 50)[1] for user in [kay, kay, lee]]
    first = campus.send(ivy, 1)[1]
    campus.copy_only_job(ivy_id, MAX_JOBS - 1)

    # Ivy's come due evenly, and the others two thirds of the way through.
    first_due = time.time() + 3
    due = first_due + BACKLOG_SECONDS * 2 / 3
    campus.commit(f"""
        update print_job
        set expires_at = to_timestamp({first_due} + (id - {first['id']}) * {BACKLOG_SECONDS / MAX_JOBS})
        where user_id = '{ivy_id}'""")
    for job in jobs:
        campus.set_due(job, due)

    sleep_until(due + 1)
    assert campus.send(kay, 1)[0] == 201
    assert call(campus.printer, "POST", f"/printer/jobs/{jobs[0]['id']}/pickup")[1].get("code") == "not_wanted"
    assert ending(campus.report(jobs[0], 50)) == ("expired", 0, 50)
    wait_for_totals(kay, (0, 1), due + 10)

    # Lee and Ivy ask for no change, so theirs are left to the timer.
    wait_for_totals(lee, (0, 0), due + 10)
    assert [ending(ok(campus.admin, "GET", f"/jobs/{job['id']}")) for job in jobs] == [("expired", 0, 50)] * 3
    wait_for_totals(ivy, (0, 0), first_due + BACKLOG_SECONDS + 10)
    print(f"the last of a full term's jobs expired {time.time() - first_due - BACKLOG_SECONDS:.2f} s after its time")


def expire_under_repeated_changes(campus):
    _, may = campus.enrol("may", "student")
    job, due = campus.send(may, 10)[1], time.time() + 1
    campus.set_due(job, due)
    with repeating(16, lambda: call(may, "PATCH", f"/jobs/{job['id']}", {"copies": 1})) as replies:
        sleep_until(due)
        assert call(campus.printer, "POST", f"/printer/jobs/{job['id']}/pickup")[1].get("code") == "not_wanted"
        wait_for_totals(may, (0, 0), due + 10)
        assert ending(ok(may, "GET", f"/jobs/{job['id']}")) == ("expired", 0, 10)
        assert job["id"] not in [listed["id"] for listed in list_all(campus.printer, "/printer/jobs?")]
        sleep_until(due + 1)
    assert {(status, body.get("code")) for sent, (status, body) in replies if sent >= due} == {(409, "ended")}


def expect_end_under_repeated_reports(campus, name, state):
    _, user = campus.enrol(name, "student")
    job = campus.send(user, 10)[1]
    path = f"/printer/jobs/{job['id']}/report"
    ok(campus.printer, "POST", path, {"printed": 1})
    if state == "cancelled":
        ok(user, "POST", f"/jobs/{job['id']}/cancel")

    due = time.time() + 1
    campus.set_due(job, due)
    with repeating(24, lambda: ok(campus.printer, "POST", path, {"printed": 1})) as replies:
        sleep_until(due + 1)
        assert ending(ok(campus.printer, "POST", path, {"printed": 5})) == (state, 1, 9)
        wait_for_totals(user, (1, 0), due + 10)
    assert {ending(body) for sent, body in replies if sent >= due} == {(state, 1, 9)}


def expire_under_repeated_reports(campus):
    expect_end_under_repeated_reports(campus, "ned", "expired")
    expect_end_under_repeated_reports(campus, "oz", "cancelled")


def expire_a_busy_full_term(campus):
    user_id, pat = campus.enrol("pat", "staff")
    first = campus.send(pat, 1, LONGEST_TITLE)[1]
    campus.copy_only_job(user_id, MAX_JOBS - 1)
    due = time.time() + 3
    campus.commit(f"update print_job set expires_at = to_timestamp({due}) where user_id = '{user_id}'")

    # Once they're due, each of these is refused and saves nothing, so the timer has to get in between.
    with repeating(16, lambda: call(pat, "PATCH", f"/jobs/{first['id']}", {"copies": 1}, turn=1)):
        wait_for_totals(pat, (0, 0), due + 10)
        print(f"a full term's jobs, all due at once and under repeats, expired in {time.time() - due:.2f} s")


def disable_each_other(campus):
    pair = [campus.enrol(name, "staff") for name in ["dee", "eve"]]
    for user_id, _ in pair:
        ok(campus.admin, "PATCH", f"/users/{user_id}", {"role": "admin", "password": PASSWORD})

    body = {"disabled": True, "password": PASSWORD}
    replies = at_once(2, lambda turn: call(pair[turn][1], "PATCH", f"/users/{pair[1 - turn][0]}", body, turn))
    assert sorted(status for status, _ in replies) == [204, 401], replies
    for (_, token), (status, _) in zip(pair, replies):
        assert call(token, "GET", "/users")[0] == (200 if status == 204 else 401)


def crowd_one_copy(campus):
    _, fay = campus.enrol("fay", "student")
    body = json.dumps({"printer_id": campus.printer_id, "title": "Essay", "pages": 1}).encode()
    headers = {"Authorization": f"Bearer {fay}", "Content-Type": "application/json", "Content-Length": len(body)}

    # These land on all of the copy's cores, and stay open until their last byte is sent. Just one is too many.
    connections = [http.client.HTTPConnection("127.0.0.1", PORTS[0], timeout=60) for _ in range(33)]
    for connection in connections:
        connection.request("POST", "/jobs", body[:-1], headers)
    [refused], _, _ = select.select([connection.sock for connection in connections], [], [], 30)

    assert campus.send(fay, 5)[0] == 429
    ok(campus.admin, "GET", "/quota")
    assert ok(fay, "GET", "/quota", turn=1)["held"] == 0

    for connection in connections:
        if connection.sock is not refused:
            connection.send(body[-1:])
    statuses = sorted(connection.getresponse().status for connection in connections)
    assert statuses == [201] * 32 + [429], statuses
    assert campus.send(fay, 5)[0] == 201 and used_and_held(fay) == (0, 37)


def move_jobs_on_two_copies(campus):
    printers = [campus.add_printer(name) for name in ["North", "South"]]
    jobs = []
    for name in ["gil", "hal", "ida"]:
        user_id, user = campus.enrol(name, "student")
        ok(campus.admin, "PATCH", f"/users/{user_id}", {"card": name})
        jobs += [(name, user, ok(user, "POST", "/jobs", {"title": "Essay", "pages": 2})) for _ in range(20)]

    def act(turn):
        """Returns each job that a printer was told to print, with that printer."""
        rng, begun = random.Random(turn), []
        for _ in range(100):
            (card, user, job), (place, key) = rng.choice(jobs), rng.choice(printers)
            step = rng.randrange(4)
            if step == 0:
                ok(key, "POST", "/printer/release", {"card": card}, turn)
            elif step == 1:
                ok(key, "POST", "/printer/recall", turn=turn)
            elif step == 2:
                status, body = call(user, "POST", f"/jobs/{job['id']}/release", {"printer_id": place}, turn)
                assert body["printer_id"] == place if status == 200 else body["code"] == "begun", body
            else:
                status, body = call(key, "POST", f"/printer/jobs/{job['id']}/pickup", turn=turn)
                assert status in (200, 404), body
                begun += [(job["id"], place)] * (status == 200)
        return begun

    begun = {pair for pairs in at_once(8, act) for pair in pairs}
    assert 0 < len(begun) == len(dict(begun)), begun
    for _, user, sent in jobs:
        job = ok(user, "GET", f"/jobs/{sent['id']}")
        if job["id"] in dict(begun):
            assert job["state"] == "printing" and (job["id"], job["printer_id"]) in begun, job
        else:
            assert job["state"] in ("waiting", "queued") and job["expires_at"] == sent["expires_at"], job
        assert used_and_held(user) == (0, 40)


def repeat_taps_on_two_copies(campus):
    user_id, quin = campus.enrol("quin", "student")
    ok(campus.admin, "PATCH", f"/users/{user_id}", {"card": "Q"})

    def tap(key, turn):
        return ok(campus.printer, "POST", "/printer/release", {"card": "Q"}, turn, key)["released"]

    # Only the first of these 16 taps releases a job. Its key is about as long as a header can be, and isn't UTF-8.
    for _ in range(2):
        ok(quin, "POST", "/jobs", {"title": "Essay", "pages": 1})
        assert at_once(8, lambda turn: tap("\xff" * 30_000, turn)) == [1] * 8
    assert [job["state"] for job in ok(quin, "GET", "/jobs")["items"]] == ["waiting", "queued"]

    for batch in range(2):
        at_once(8, lambda turn: [tap(f"{batch}-{turn}-{count}", turn) for count in range(125)])
        assert campus.psql("select count(*) from tap").stdout == "100\n"


def change_copies_on_two_copies(campus):
    _, kim = campus.enrol("kim", "student")
    jobs = [campus.send(kim, 5)[1] for _ in range(10)]

    def set_copies(job, copies, turn):
        status, body = call(kim, "PATCH", f"/jobs/{job['id']}", {"copies": copies}, turn)
        return "changed" if status == 200 else body["code"]

    # Each needs 10 more of her last 50 pages.
    outcomes = at_once(10, lambda turn: set_copies(jobs[turn], 3, turn))
    assert sorted(outcomes) == ["changed"] * 5 + ["over_quota"] * 5, outcomes
    assert used_and_held(kim) == (0, 100)

    # One copy of the server hears of each pickup, and the other of a change to the same job.
    def act(turn):
        job = jobs[turn // 2]
        if turn % 2:
            return set_copies(job, 1, turn)
        return ok(campus.printer, "POST", f"/printer/jobs/{job['id']}/pickup", turn=turn)

    replies = at_once(20, act)
    for raised, begun, lowered in zip(outcomes, replies[0::2], replies[1::2]):
        assert (lowered, begun["hold"]) in [("changed", 5), ("begun", 15 if raised == "changed" else 5)], begun
        assert ok(kim, "GET", f"/jobs/{begun['id']}") == begun
    assert used_and_held(kim) == (0, sum(begun["hold"] for begun in replies[0::2]))


def delete_a_busy_printer(campus):
    place, _ = campus.add_printer("Busy")
    _, jo = campus.enrol("jo", "student")

    # Jo never lets up, even once she's out of pages, so the deletion has to get in between.
    def act(turn):
        if turn == 0:
            time.sleep(0.1)
            return ok(campus.admin, "DELETE", f"/printers/{place}")
        deadline = time.monotonic() + 30
        while call(jo, "POST", "/jobs", {"printer_id": place, "title": "Essay", "pages": 1}, turn)[0] != 400:
            assert time.monotonic() < deadline, "the printer wasn't deleted"

    at_once(17, act)
    assert {job["state"] for job in ok(jo, "GET", "/jobs")["items"]} <= {"waiting"}


def refuse_bad_rows(campus):
    _, ann = campus.enrol("ann", "student")
    jobs = [campus.send(ann, 10)[1] for _ in range(2)]
    assert [campus.report(jobs[0], 3)["state"], jobs[1]["state"]] == ["stopped", "queued"]

    for constraint, statement in [
        ("within_quota", "update quota set held = allowance + granted + 1"),
        ("check constraint", "update print_job set printed = hold + 1"),
        ("known_state", "update print_job set state = 'paused'"),
        ("open_jobs_expire", "update print_job set state = 'queued'"),
        ("waits_without_printer", "update print_job set state = 'waiting' where state = 'queued'"),
        ("waits_without_printer", "update print_job set printer_id = null where state = 'queued'"),
    ]:
        assert constraint in campus.psql(statement).stderr, statement


def fill_a_term(campus):
    user_id, bo = campus.enrol("bo", "staff")
    ok(campus.admin, "POST", f"/users/{user_id}/grants", {"pages": 1_000_000, "reason": LONGEST_TITLE})
    status, first = campus.send(bo, 1, LONGEST_TITLE)
    assert status == 201
    campus.copy_only_job(user_id, MAX_JOBS - 11)

    began = time.monotonic()
    replies = at_once(12, lambda turn: campus.send(bo, 100_000, LONGEST_TITLE, turn))
    print(f"12 jobs at once in a full term took {time.monotonic() - began:.2f} s")
    jobs = [job for status, job in replies if status == 201]
    assert len(jobs) == 10, replies
    assert [body["code"] for status, body in replies if status != 201] == ["too_many_jobs"] * 2, replies

    assert campus.report(jobs[0], 1)["refund"] == 99_999
    assert ok(bo, "POST", f"/jobs/{jobs[1]['id']}/cancel")["refund"] == 100_000
    assert used_and_held(bo) == (1, MAX_JOBS - 10 + 800_000)
    assert len(ok(bo, "GET", "/jobs")["items"]) == len(ok(campus.printer, "GET", "/printer/jobs")["items"]) == 100

    began = time.monotonic()
    most = {"copies": 1_000_000}
    assert call(bo, "PATCH", f"/jobs/{jobs[2]['id']}", most)[1]["code"] == "over_quota"
    assert ok(bo, "PATCH", f"/jobs/{first['id']}", most)["hold"] == 1_000_000
    assert ok(bo, "PATCH", f"/jobs/{first['id']}", {"copies": 1}) == first
    print(f"three changes of copies in a full term took {time.monotonic() - began:.2f} s")

    # All of Bo's that are still queued move twice. The recall takes two other users' along with them.
    queued, others = MAX_JOBS - 2, 20
    for name in ["ann", "cy"]:
        _, user = campus.enrol(name, "student")
        assert [campus.send(user, 1)[0] for _ in range(10)] == [201] * 10
    place, key = campus.add_printer("Spare")
    ok(campus.admin, "PATCH", f"/users/{user_id}", {"card": LONGEST_CARD})
    assert [job["state"] for job in list_all(campus.printer, "/printer/jobs?")] == ["queued"] * (queued + others)
    began = time.monotonic()
    assert ok(campus.printer, "POST", "/printer/recall") == {"recalled": queued + others}
    assert ok(key, "POST", "/printer/release", {"card": LONGEST_CARD}, key="all") == {"released": queued}
    print(f"a recall and a tap of a full term took {time.monotonic() - began:.2f} s")
    assert [job["printer_id"] for job in list_all(bo, "/jobs?state=queued")] == [place] * queued
    assert used_and_held(bo) == (1, MAX_JOBS - 10 + 800_000)


SCENES = [
    race_two_copies,
    expire_on_two_copies,
    expire_among_a_backlog,
    expire_under_repeated_changes,
    expire_under_repeated_reports,
    expire_a_busy_full_term,
    disable_each_other,
    crowd_one_copy,
    move_jobs_on_two_copies,
    repeat_taps_on_two_copies,
    change_copies_on_two_copies,
    delete_a_busy_printer,
    refuse_bad_rows,
    fill_a_term,
]

by_name = {scene.__name__: scene for scene in SCENES}
for name in sys.argv[1:] or by_name:
    scene = by_name.get(name) or sys.exit(f"the scenes are {', '.join(by_name)}")
    print(name, flush=True)
    with new_campus(name) as campus:
        scene(campus)
