# What the scenes of run.py share: two running copies of the server, and ways to call them.
import http.client
import json
import os
import socket
import subprocess
import threading
import time
from concurrent.futures import ThreadPoolExecutor
from contextlib import contextmanager
from datetime import datetime, timedelta, timezone

PORTS = [int(os.environ["PORT"]), int(os.environ["PORT"]) + 1]
PASSWORD = "a password for this test"
MAX_JOBS = 5000
LONGEST_TITLE = "\N{PRINTER}" * 200


def call(token, method, path, body=None, turn=0, key=None):
    """Returns the reply's status and JSON. Odd turns go to the second copy."""
    headers = {"Content-Type": "application/json"}
    if token:
        headers["Authorization"] = f"Bearer {token}"
    if key:
        headers["Idempotency-Key"] = key
    connection = http.client.HTTPConnection("127.0.0.1", PORTS[turn % 2], timeout=60)
    connection.request(method, path, None if body is None else json.dumps(body), headers)
    reply = connection.getresponse()
    text = reply.read()
    connection.close()
    return reply.status, json.loads(text) if text else None


def ok(*args, **options):
    status, body = call(*args, **options)
    assert 200 <= status < 300, (args[1:3], status, body)
    return body


def at_once(count, step):
    with ThreadPoolExecutor(count) as pool:
        return list(pool.map(step, range(count)))


@contextmanager
def repeating(connections, request):
    """Keeps making a request. Yields a list, which gets each reply and the time when it was asked for."""
    replies, stop = [], threading.Event()

    def repeat():
        while not stop.is_set():
            replies.append((time.time(), request()))

    with ThreadPoolExecutor(connections) as pool:
        runs = [pool.submit(repeat) for _ in range(connections)]
        try:
            yield replies
        finally:
            stop.set()
    for run in runs:
        run.result()


def log_in(name):
    return ok(None, "POST", "/login", {"name": name, "password": PASSWORD})["token"]


def used_and_held(user):
    quota = ok(user, "GET", "/quota")
    return quota["used"], quota["held"]


def list_all(token, path):
    """`path` ends with its query, which may be empty."""
    page = ok(token, "GET", path)
    items = page["items"]
    while page.get("next"):
        page = ok(token, "GET", f"{path}&after={page['next']}")
        items += page["items"]
    return items


def sleep_until(moment):
    time.sleep(max(moment - time.time(), 0))


def wait_for_totals(user, totals, deadline):
    while (shown := used_and_held(user)) != totals:
        assert time.time() < deadline, shown
        time.sleep(0.1)


class Campus:
    """Two running copies, with a term, an admin and a printer. `admin` and `printer` are their tokens."""

    def __init__(self, schema):
        self.schema = schema
        self.servers = []

    def set_up(self):
        self.start_servers()
        self.admin = log_in("root")
        now = datetime.now(timezone.utc)
        dates = {"starts_at": (now - timedelta(1)).isoformat(), "ends_at": (now + timedelta(90)).isoformat()}
        ok(self.admin, "POST", "/terms", {"name": "Spring", **dates, "student_pages": 100, "staff_pages": 1_000_000})
        self.printer_id, self.printer = self.add_printer("Library")

    def start_servers(self):
        url = os.environ["DATABASE_URL"]
        url += f"{'&' if '?' in url else '?'}schema={self.schema}"
        for port in PORTS:
            settings = {"DATABASE_URL": url, "PORT": str(port), "ADMIN_NAME": "root", "ADMIN_PASSWORD": PASSWORD}
            self.servers.append(subprocess.Popen([os.environ["PROGRAM"]], env={**os.environ, **settings}))
            wait_until_listening(self.servers[-1], port)

    def kill_servers(self):
        while self.servers:
            server = self.servers.pop()
            server.kill()
            server.wait()

    def enrol(self, name, kind):
        """Returns the user's id and token."""
        added = ok(self.admin, "POST", "/users", {"name": name, "kind": kind})
        ok(None, "POST", "/password", {"code": added["code"], "password": PASSWORD})
        return added["id"], log_in(name)

    def add_printer(self, name):
        """Returns the printer's id and key."""
        added = ok(self.admin, "POST", "/printers", {"name": name})["id"]
        return added, ok(self.admin, "POST", f"/printers/{added}/key", {"password": PASSWORD})["key"]

    def send(self, user, pages, title="Essay", turn=0):
        return call(user, "POST", "/jobs", {"printer_id": self.printer_id, "title": title, "pages": pages}, turn)

    def report(self, job, printed, turn=0):
        body = {"printed": printed, "is_final": True}
        return ok(self.printer, "POST", f"/printer/jobs/{job['id']}/report", body, turn)

    def psql(self, statement):
        in_schema = f"set search_path = {self.schema}"
        command = ["psql", os.environ["DATABASE_URL"], "-qAt", "-c", in_schema, "-c", statement]
        return subprocess.run(command, capture_output=True, text=True)

    def commit(self, statement):
        done = self.psql(statement)
        assert done.returncode == 0, done.stderr

    def copy_only_job(self, user_id, copies):
        """Sending thousands would take minutes, so this copies the user's one job, which has one page."""
        columns = "user_id, term_id, printer_id, title, pages, copies, hold, printed, state, sent_at, expires_at"
        self.commit(f"""
            insert into print_job ({columns})
            select {columns} from print_job, generate_series(1, {copies}) where user_id = '{user_id}';
            update quota set held = held + {copies} where user_id = '{user_id}'""")

    def set_due(self, job, due):
        self.commit(f"update print_job set expires_at = to_timestamp({due}) where id = {job['id']}")


def wait_until_listening(server, port):
    while server.poll() is None:
        try:
            socket.create_connection(("127.0.0.1", port)).close()
            return
        except ConnectionRefusedError:
            time.sleep(0.05)
    raise AssertionError("the server didn't start")


@contextmanager
def new_campus(schema):
    """Its tables are in a schema of their own, which is dropped afterward."""
    campus = Campus(schema)
    campus.commit(f"create schema {schema}")
    try:
        campus.set_up()
        yield campus
    finally:
        campus.kill_servers()
        campus.commit(f"drop schema {schema} cascade")
