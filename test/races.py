# Scenes in which requests reach both copies at once.
import random
import time

from campus import PASSWORD, at_once, call, ok, used_and_held


def race_two_copies(campus):
    _, ann = campus.enrol("ann", "student")
    replies = at_once(40, lambda turn: campus.send(ann, 7, turn=turn))
    assert sorted(status for status, _ in replies) == [201] * 14 + [409] * 26, replies
    assert used_and_held(ann) == (0, 98)

    # Each job's last report goes to both copies, and only one of them counts.
    jobs = [job for status, job in replies if status == 201]
    ended = at_once(28, lambda turn: campus.report(jobs[turn // 2], 2 + turn % 2, turn))
    assert ended[0::2] == ended[1::2], ended
    used = sum(7 - job["refund"] for job in ended[0::2])
    assert used_and_held(ann) == (used, 0)

    campus.kill_servers()
    campus.start_servers()
    assert used_and_held(ann) == (used, 0)


def disable_each_other(campus):
    pair = [campus.enrol(name, "staff") for name in ["dee", "eve"]]
    for user_id, _ in pair:
        ok(campus.admin, "PATCH", f"/users/{user_id}", {"role": "admin", "password": PASSWORD})

    body = {"disabled": True, "password": PASSWORD}
    replies = at_once(2, lambda turn: call(pair[turn][1], "PATCH", f"/users/{pair[1 - turn][0]}", body, turn))
    assert sorted(status for status, _ in replies) == [204, 401], replies
    for (_, token), (status, _) in zip(pair, replies):
        assert call(token, "GET", "/users")[0] == (200 if status == 204 else 401)


def move_jobs_on_two_copies(campus):
    printers = [campus.add_printer(name) for name in ["North", "South"]]
    jobs = []
    for name in ["gil", "hal", "ida"]:
        user_id, user = campus.enrol(name, "student")
        ok(campus.admin, "PATCH", f"/users/{user_id}", {"card": name})
        jobs += [(name, user, ok(user, "POST", "/jobs", {"title": "Essay", "pages": 2})) for _ in range(20)]

    def act(turn):
        """Returns each job that a printer was told to print, with that printer."""
        rng, begun = random.Random(turn), []
        for _ in range(100):
            (card, user, job), (place, key) = rng.choice(jobs), rng.choice(printers)
            step = rng.randrange(4)
            if step == 0:
                ok(key, "POST", "/printer/release", {"card": card}, turn)
            elif step == 1:
                ok(key, "POST", "/printer/recall", turn=turn)
            elif step == 2:
                status, body = call(user, "POST", f"/jobs/{job['id']}/release", {"printer_id": place}, turn)
                assert body["printer_id"] == place if status == 200 else body["code"] == "begun", body
            else:
                status, body = call(key, "POST", f"/printer/jobs/{job['id']}/pickup", turn=turn)
                assert status in (200, 404), body
                begun += [(job["id"], place)] * (status == 200)
        return begun

    begun = {pair for pairs in at_once(8, act) for pair in pairs}
    assert 0 < len(begun) == len(dict(begun)), begun
    for _, user, sent in jobs:
        job = ok(user, "GET", f"/jobs/{sent['id']}")
        if job["id"] in dict(begun):
            assert job["state"] == "printing" and (job["id"], job["printer_id"]) in begun, job
        else:
            assert job["state"] in ("waiting", "queued") and job["expires_at"] == sent["expires_at"], job
        assert used_and_held(user) == (0, 40)


def repeat_taps_on_two_copies(campus):
    user_id, quin = campus.enrol("quin", "student")
    ok(campus.admin, "PATCH", f"/users/{user_id}", {"card": "Q"})

    def tap(key, turn):
        return ok(campus.printer, "POST", "/printer/release", {"card": "Q"}, turn, key)["released"]

    # Only the first of these 16 taps releases a job. Its key is about as long as a header can be, and isn't UTF-8.
    for _ in range(2):
        ok(quin, "POST", "/jobs", {"title": "Essay", "pages": 1})
        assert at_once(8, lambda turn: tap("\xff" * 30_000, turn)) == [1] * 8
    assert [job["state"] for job in ok(quin, "GET", "/jobs")["items"]] == ["waiting", "queued"]

    for batch in range(2):
        at_once(8, lambda turn: [tap(f"{batch}-{turn}-{count}", turn) for count in range(125)])
        assert campus.psql("select count(*) from tap").stdout == "100\n"


def change_copies_on_two_copies(campus):
    _, kim = campus.enrol("kim", "student")
    jobs = [campus.send(kim, 5)[1] for _ in range(10)]

    def set_copies(job, copies, turn):
        status, body = call(kim, "PATCH", f"/jobs/{job['id']}", {"copies": copies}, turn)
        return "changed" if status == 200 else body["code"]

    # Each needs 10 more of her last 50 pages.
    outcomes = at_once(10, lambda turn: set_copies(jobs[turn], 3, turn))
    assert sorted(outcomes) == ["changed"] * 5 + ["over_quota"] * 5, outcomes
    assert used_and_held(kim) == (0, 100)

    # One copy of the server hears of each pickup, and the other of a change to the same job.
    def act(turn):
        job = jobs[turn // 2]
        if turn % 2:
            return set_copies(job, 1, turn)
        return ok(campus.printer, "POST", f"/printer/jobs/{job['id']}/pickup", turn=turn)

    replies = at_once(20, act)
    for raised, begun, lowered in zip(outcomes, replies[0::2], replies[1::2]):
        assert (lowered, begun["hold"]) in [("changed", 5), ("begun", 15 if raised == "changed" else 5)], begun
        assert ok(kim, "GET", f"/jobs/{begun['id']}") == begun
    assert used_and_held(kim) == (0, sum(begun["hold"] for begun in replies[0::2]))


def delete_a_busy_printer(campus):
    place, _ = campus.add_printer("Busy")
    _, jo = campus.enrol("jo", "student")

    # Jo never lets up, even once she's out of pages, so the deletion has to get in between.
    def act(turn):
        if turn == 0:
            time.sleep(0.1)
            return ok(campus.admin, "DELETE", f"/printers/{place}")
        deadline = time.monotonic() + 30
        while call(jo, "POST", "/jobs", {"printer_id": place, "title": "Essay", "pages": 1}, turn)[0] != 400:
            assert time.monotonic() < deadline, "the printer wasn't deleted"

    at_once(17, act)
    assert {job["state"] for job in ok(jo, "GET", "/jobs")["items"]} <= {"waiting"}
