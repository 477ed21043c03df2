#!/usr/bin/env python3
"""Fills the built server to its limits, and prints how long each route then takes.

Usage: slow/full_queue.py PROGRAM [PORT]
"""
import http.client
import json
import os
import random
import re
import subprocess
import sys
import tempfile
import time

PROGRAM = os.path.abspath(sys.argv[1])
PORT = sys.argv[2] if len(sys.argv) > 2 else "8099"
MAX_PARTS, MAX_PARTS_PER_USER = 10_000, 2_000
DOWN_AFTER_SECONDS = 5


class Cluster:
    def __init__(self, machines, cores, users=MAX_PARTS // MAX_PARTS_PER_USER, take_turns=False):
        self.connection = http.client.HTTPConnection("127.0.0.1", int(PORT))
        self.root = self.log_in("root")
        self.users, self.take_turns = [], take_turns
        for i in range(users):
            self.call("POST", "/users", self.root, name=f"user{i}", password="a long password")
            self.users.append(self.log_in(f"user{i}"))
        self.keys = {}
        for i in range(machines):
            self.keys[f"m{i}"] = self.register(f"m{i}", cores, 10**6)
        self.parts, self.polled_at = 0, 0

    def register(self, name, cores, memory_mb):
        return self.call("POST", "/machines", self.root, name=name, cores=cores, memory_mb=memory_mb)["key"]

    def call(self, method, path, token, **body):
        headers = {"content-type": "application/json"}
        if token:
            headers["authorization"] = f"Bearer {token}"
        self.connection.request(method, path, json.dumps(body) if body else None, headers)
        reply = self.connection.getresponse()
        text = reply.read()
        assert reply.status < 300, (method, path, reply.status, text)
        return json.loads(text) if text else None

    def log_in(self, name):
        return self.call("POST", "/login", None, name=name, password="a long password")["token"]

    def keep_polling(self):
        if time.time() - self.polled_at > 40:
            for key in self.keys.values():
                self.call("POST", "/agent/poll", key)
            self.polled_at = time.time()

    def submit(self, machines, cores, seconds, memory_mb=1):
        self.keep_polling()
        user = self.users[self.parts % len(self.users) if self.take_turns else self.parts // MAX_PARTS_PER_USER]
        self.parts += machines
        need = dict(machines=machines, cores=cores, memory_mb=memory_mb, limit_seconds=seconds)
        return self.call("POST", "/jobs", user, command="x" * 4096, **need)["id"]

    def timed(self, method, path, token, **body):
        start = time.time()
        reply = self.call(method, path, token, **body)
        route = re.sub("m?[0-9a-f]{32}", "ID", path)
        print(f"  {method:6} {route:24} {1000 * (time.time() - start):5.0f} ms", flush=True)
        return reply

    def submit_as_root(self, machines, cores, memory_mb):
        self.keep_polling()
        self.parts += machines
        need = dict(machines=machines, cores=cores, memory_mb=memory_mb, limit_seconds=3600)
        return self.call("POST", "/jobs", self.root, command="x", **need)["id"]

    def running_cores(self):
        return sum(user["assigned_cores"] for user in self.call("GET", "/usage", self.root)["users"][1:])

    def time_routes(self, running, last):
        assert self.timed("GET", f"/jobs/{last}", self.root)["outlook"]["expected_start"]
        self.timed("GET", "/jobs?limit=200", self.root)
        self.timed("GET", "/machines", self.root)
        user = self.timed("GET", "/usage", self.root)["users"][-1]
        self.timed("POST", f"/users/{user['id']}/weight", self.root, weight=100)
        self.timed("POST", f"/jobs/{last}/limit", self.root, limit_seconds=7_776_000)
        self.timed("POST", f"/jobs/{running}/limit", self.root, limit_seconds=7000)
        self.timed("POST", f"/agent/jobs/{running}/report", self.keys["m0"], exit_code=0)
        self.timed("POST", "/agent/poll", self.keys["m0"])
        self.timed("POST", f"/jobs/{last}/cancel", self.root)
        self.timed("POST", "/machines/m0/drain", self.root)
        self.timed("DELETE", "/machines/m0", self.root)
        self.timed("POST", f"/users/{user['id']}/password", self.root, password="long" * 1024)
        self.timed("DELETE", f"/users/{user['id']}", self.root)


def long_line_behind_a_wide_job():
    """Every waiting job has room on most machines, and would delay the first."""
    cluster = Cluster(machines=1000, cores=8)
    running = cluster.submit(1000, 1, 7200)
    for i in range(2):
        cluster.submit(1000, 1, 7300 + i)
    cluster.submit(1000, 8, 60)
    while cluster.parts < MAX_PARTS:
        last = cluster.submit(1, 1 + cluster.parts % 5, 20_000 + cluster.parts)
    cluster.time_routes(running, last)


def thousands_start_at_once():
    """One report frees the largest machine for as many jobs as it has cores."""
    cluster = Cluster(machines=1, cores=4096)
    running = cluster.submit(1, 4096, 7200)
    while cluster.parts < MAX_PARTS:
        last = cluster.submit(1, 1, 7_776_000 - cluster.parts)
    cluster.time_routes(running, last)


def crowded_machines():
    """Half of the queue is running on a few machines, and the other half has room beside it."""
    cluster = Cluster(machines=2, cores=4096)
    running = cluster.submit(2, 1, 7200)
    while cluster.parts < MAX_PARTS // 2:
        cluster.submit(2, 1, 7200 + cluster.parts)
    cluster.submit(2, 4096, 60)
    while cluster.parts < MAX_PARTS:
        last = cluster.submit(1, 1, 20_000 + cluster.parts)
    cluster.time_routes(running, last)


def users_take_turns():
    """Forty users with different weights share one core, so each job that ends reorders the line."""
    cluster = Cluster(machines=1, cores=1, users=40, take_turns=True)
    for i, user in enumerate(cluster.call("GET", "/usage", cluster.root)["users"]):
        cluster.call("POST", f"/users/{user['id']}/weight", cluster.root, weight=1 + i)
    running = cluster.submit(1, 1, 7200)
    while cluster.parts < MAX_PARTS:
        last = cluster.submit(1, 1, 20_000 + cluster.parts)
    cluster.time_routes(running, last)


def whole_line_is_fixed_at_once():
    """Every waiting job needs a draining machine, until one that doesn't is blocked behind them all."""
    cluster = Cluster(machines=1, cores=4096)
    cluster.call("POST", "/machines/m0/drain", cluster.root)
    while cluster.parts < MAX_PARTS - 1:
        cluster.submit(1, 4096, 7200)
    cluster.call("POST", "/machines", cluster.root, name="small", cores=1, memory_mb=1)
    last = cluster.timed("POST", "/jobs", cluster.users[-1], command="x", cores=1, memory_mb=1, limit_seconds=60)
    outlook = cluster.timed("GET", f"/jobs/{last['id']}", cluster.root)["outlook"]
    assert outlook["is_place_fixed"] and outlook["place_in_line"] == MAX_PARTS
    cluster.timed("POST", f"/jobs/{last['id']}/limit", cluster.root, limit_seconds=7_776_000)
    cluster.timed("POST", "/machines/m0/resume", cluster.root)
    running = cluster.call("POST", "/agent/poll", cluster.keys["m0"])["assignments"][0]["job"]
    cluster.timed("POST", f"/agent/jobs/{running}/report", cluster.keys["m0"], exit_code=0)


def mass_outage():
    """All machines but one die at once, and each job in the line is smaller than all before it."""
    cluster = Cluster(machines=1000, cores=4096)
    running = cluster.submit(1000, 1, 7200)
    wide = cluster.submit(1000, 4096, 60)
    small = cluster.submit(1, 1, 20_000, memory_mb=MAX_PARTS)
    while cluster.parts < MAX_PARTS:
        cluster.submit(1, 1, 20_000, memory_mb=MAX_PARTS - cluster.parts)
    assert cluster.call("GET", f"/jobs/{small}", cluster.root)["status"] == "waiting"
    cluster.timed("POST", f"/jobs/{running}/limit", cluster.root, limit_seconds=7000)

    unresponsive_at, down_at, give_up_at = {}, {}, time.time() + 400
    while len(down_at) < 999:
        assert time.time() < give_up_at
        cluster.call("POST", "/agent/poll", cluster.keys["m0"])
        for machine in cluster.call("GET", "/machines", cluster.root)["machines"]:
            if not machine["is_responsive"]:
                unresponsive_at.setdefault(machine["name"], time.time())
            if machine["is_down"]:
                down_at.setdefault(machine["name"], time.time())
        time.sleep(0.05)

    late = max(down_at[name] - unresponsive_at[name] for name in down_at) - DOWN_AFTER_SECONDS
    print(f"  each went down at most {1000 * late:.0f} ms late", flush=True)
    assert late < 5
    assert cluster.timed("GET", f"/jobs/{wide}", cluster.root)["outlook"]["reason"] == "too_few_machines"
    assert cluster.call("GET", f"/jobs/{small}", cluster.root)["status"] == "running"
    cluster.timed("POST", "/agent/poll", cluster.keys["m999"])


def whole_line_starts_on_a_busy_server():
    """Canceling the first blocked job starts 8,990 others, while other programs keep every core busy."""
    cluster = Cluster(machines=0, cores=0, take_turns=True)
    for i in range(1000):
        memory_mb = 40_000_000 if i == 0 else random.randint(9_980_000, 10_000_000)
        cluster.keys[f"m{i}"] = cluster.register(f"m{i}", 4096, memory_mb)
    cluster.submit_as_root(1, 1, 30_000_000)
    wide = cluster.submit_as_root(1000, 4096, 100)
    cluster.submit(1, 4096, 3600, memory_mb=30_000_000)
    for _ in range(8990):
        cluster.submit(1, 1, 7200, memory_mb=100)
    assert cluster.running_cores() == 0

    spin = [sys.executable, "-c", "import time\nend = time.time() + 60\nwhile time.time() < end: pass"]
    spinners = [subprocess.Popen(spin) for _ in range(4 * os.cpu_count())]
    try:
        cluster.timed("POST", f"/jobs/{wide}/cancel", cluster.root)
    finally:
        for spinner in spinners:
            spinner.kill()
            spinner.wait()
    assert cluster.running_cores() == 8990


def whole_line_starts_beside_an_unresponsive_machine():
    """The whole line starts on a few machines, each job weighed against the return of an unresponsive one."""
    cluster = Cluster(machines=4, cores=4096, take_turns=True)
    running = cluster.submit_as_root(4, 1, 600_000)
    wide = cluster.submit_as_root(4, 4096, 1)
    cluster.submit_as_root(1, 1, 600_000)
    while cluster.parts < MAX_PARTS:
        last = cluster.submit(1, 1, 7200)
    assert cluster.running_cores() == 0

    cluster.register("unresponsive", 4096, 10**6)
    cluster.timed("POST", f"/jobs/{running}/limit", cluster.root, limit_seconds=3500)
    cluster.timed("GET", f"/jobs/{last}", cluster.root)
    cluster.timed("POST", f"/jobs/{wide}/cancel", cluster.root)
    assert cluster.running_cores() == MAX_PARTS - 9


SCENES = [
    long_line_behind_a_wide_job,
    thousands_start_at_once,
    crowded_machines,
    users_take_turns,
    whole_line_is_fixed_at_once,
    mass_outage,
    whole_line_starts_on_a_busy_server,
    whole_line_starts_beside_an_unresponsive_machine,
]

for scene in SCENES:
    with tempfile.TemporaryDirectory() as folder:
        settings = {"PORT": PORT, "ADMIN_NAME": "root", "ADMIN_PASSWORD": "a long password"}
        settings["DOWN_AFTER_SECONDS"] = str(DOWN_AFTER_SECONDS)
        server = subprocess.Popen(
            [PROGRAM], cwd=folder, env=settings, stdout=subprocess.PIPE, stderr=subprocess.DEVNULL
        )
        try:
            server.stdout.readline()
            print(scene.__doc__, flush=True)
            began = time.time()
            scene()
            print(f"  {time.time() - began:.0f} s in all", flush=True)
        finally:
            server.terminate()
            server.wait()
