# Scenes in which jobs have to end within 10 seconds of their time, however busy the copies are.
import os
import time

from campus import LONGEST_TITLE, MAX_JOBS, call, list_all, ok, repeating, sleep_until, wait_for_totals

# How long a full term's jobs take to come due. slow/backlog.sh raises it.
BACKLOG_SECONDS = int(os.environ.get("BACKLOG_SECONDS", 9))


def ending(job):
    return job["state"], job["printed"], job.get("refund")


def expire_on_two_copies(campus):
    _, cy = campus.enrol("cy", "student")
    jobs = [campus.send(cy, 10)[1] for _ in range(10)]
    for job in jobs:
        ok(campus.printer, "POST", f"/printer/jobs/{job['id']}/report", {"printed": 3})

    # Half of them come due now, by the real clock, and both copies' timers are looking.
    campus.commit(f"update print_job set expires_at = now() where id between {jobs[0]['id']} and {jobs[4]['id']}")
    wait_for_totals(cy, (15, 50), time.time() + 10)
    states = [ok(cy, "GET", f"/jobs/{job['id']}")["state"] for job in jobs]
    assert states == ["expired"] * 5 + ["printing"] * 5, states


def expire_among_a_backlog(campus):
    ivy_id, ivy = campus.enrol("ivy", "staff")
    (_, kay), (_, lee) = campus.enrol("kay", "student"), campus.enrol("lee", "student")
    jobs = [campus.send(user, 50)[1] for user in [kay, kay, lee]]
    first = campus.send(ivy, 1)[1]
    campus.copy_only_job(ivy_id, MAX_JOBS - 1)

    # Ivy's come due evenly, and the others two thirds of the way through.
    first_due = time.time() + 3
    due = first_due + BACKLOG_SECONDS * 2 / 3
    campus.commit(f"""
        update print_job
        set expires_at = to_timestamp({first_due} + (id - {first['id']}) * {BACKLOG_SECONDS / MAX_JOBS})
        where user_id = '{ivy_id}'""")
    for job in jobs:
        campus.set_due(job, due)

    sleep_until(due + 1)
    assert campus.send(kay, 1)[0] == 201
    assert call(campus.printer, "POST", f"/printer/jobs/{jobs[0]['id']}/pickup")[1].get("code") == "not_wanted"
    assert ending(campus.report(jobs[0], 50)) == ("expired", 0, 50)
    wait_for_totals(kay, (0, 1), due + 10)

    # Lee and Ivy ask for no change, so theirs are left to the timer.
    wait_for_totals(lee, (0, 0), due + 10)
    assert [ending(ok(campus.admin, "GET", f"/jobs/{job['id']}")) for job in jobs] == [("expired", 0, 50)] * 3
    wait_for_totals(ivy, (0, 0), first_due + BACKLOG_SECONDS + 10)
    print(f"the last of a full term's jobs expired {time.time() - first_due - BACKLOG_SECONDS:.2f} s after its time")


def expire_under_repeated_changes(campus):
    _, may = campus.enrol("may", "student")
    job, due = campus.send(may, 10)[1], time.time() + 1
    campus.set_due(job, due)
    with repeating(16, lambda: call(may, "PATCH", f"/jobs/{job['id']}", {"copies": 1})) as replies:
        sleep_until(due)
        assert call(campus.printer, "POST", f"/printer/jobs/{job['id']}/pickup")[1].get("code") == "not_wanted"
        wait_for_totals(may, (0, 0), due + 10)
        assert ending(ok(may, "GET", f"/jobs/{job['id']}")) == ("expired", 0, 10)
        assert job["id"] not in [listed["id"] for listed in list_all(campus.printer, "/printer/jobs?")]
        sleep_until(due + 1)
    assert {(status, body.get("code")) for sent, (status, body) in replies if sent >= due} == {(409, "ended")}


def expect_end_under_repeated_reports(campus, name, state):
    _, user = campus.enrol(name, "student")
    job = campus.send(user, 10)[1]
    path = f"/printer/jobs/{job['id']}/report"
    ok(campus.printer, "POST", path, {"printed": 1})
    if state == "cancelled":
        ok(user, "POST", f"/jobs/{job['id']}/cancel")

    due = time.time() + 1
    campus.set_due(job, due)
    with repeating(24, lambda: ok(campus.printer, "POST", path, {"printed": 1})) as replies:
        sleep_until(due + 1)
        assert ending(ok(campus.printer, "POST", path, {"printed": 5})) == (state, 1, 9)
        wait_for_totals(user, (1, 0), due + 10)
    assert {ending(body) for sent, body in replies if sent >= due} == {(state, 1, 9)}


def expire_under_repeated_reports(campus):
    expect_end_under_repeated_reports(campus, "ned", "expired")
    expect_end_under_repeated_reports(campus, "oz", "cancelled")


def expire_a_busy_full_term(campus):
    user_id, pat = campus.enrol("pat", "staff")
    first = campus.send(pat, 1, LONGEST_TITLE)[1]
    campus.copy_only_job(user_id, MAX_JOBS - 1)
    due = time.time() + 3
    campus.commit(f"update print_job set expires_at = to_timestamp({due}) where user_id = '{user_id}'")

    # Once they're due, each of these is refused and saves nothing, so the timer has to get in between.
    with repeating(16, lambda: call(pat, "PATCH", f"/jobs/{first['id']}", {"copies": 1}, turn=1)):
        wait_for_totals(pat, (0, 0), due + 10)
        print(f"a full term's jobs, all due at once and under repeats, expired in {time.time() - due:.2f} s")
