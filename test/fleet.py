#!/usr/bin/env python3
"""Runs a fleet against the built server, over real sockets.

One team fills both of its quotas, with the longest names and the largest datagrams. Two ordinary
teams report beside it, and send everything twice. The rates and limits that come back have to keep
the rules, and so do those of the instances that then replace them all.
"""
import itertools
import json
import os
import socket
import subprocess
import time
from fractions import Fraction

ROUND_SECONDS = 15  # Each round has about two seconds of work, which has to fit on a slow machine.
BYTES_PER_SECOND = 10_000_000
BUDGET = BYTES_PER_SECOND * ROUND_SECONDS
WEIGHTS = {"shop": 3, "search": 1, "flood": 1}
LARGEST_DATAGRAM = 65_507

# Each service's instances all see the same traffic, which is (requests, errors, trace bytes).
TRAFFIC = {
    "shop": {"POST /orders": (9000, 20, 4000), "POST /refunds": (1, 0, 9000)},
    "search": {f"GET /search/{n}": (50 + 40 * n, 0, 700) for n in range(300)},
    "flood": {f"{n:0200}": (1000, n % 100, 1000) for n in range(10_000)},
}
INSTANCES = {"shop": 40, "search": 10, "flood": 25}

ids = itertools.count()


def ask(connection, header, body="", verb="report"):
    """Sends a report until it's answered. Returns the reply's first fields, and its other lines."""
    report_id = str(next(ids))
    datagram = f"{verb} {report_id} {header}\n{body}".encode()
    for _ in range(10):
        connection.send(datagram)
        try:
            while True:
                reply = connection.recv(65_535)
                first, *lines = reply.decode().splitlines()
                if first.split()[1] == report_id:
                    assert len(reply) <= min(1200, 3 * len(datagram))
                    return first.split(), lines
        except socket.timeout:
            pass
    raise AssertionError("the server didn't answer")


def wait_for_next_round(connection):
    (kind, _, current, left_ms, _), _ = ask(connection, "shop probe 0")
    assert kind == "clock"
    time.sleep(int(left_ms) / 1000 + 0.01)
    return int(current) + 1


def pack(traffic, header_size=120):
    """Splits a service's lines into bodies that fill a datagram, leaving room for a header."""
    bodies, names, body = [], [], ""
    for name, (requests, errors, trace_bytes) in traffic.items():
        line = f"{requests} {errors} {trace_bytes} {name}\n"
        if len(body) + len(line) > LARGEST_DATAGRAM - header_size:
            bodies.append((names, body))
            names, body = [], ""
        names.append(name)
        body += line
    return bodies + [(names, body)]


def report(connection, current, service, instance, body):
    first, lines = ask(connection, f"{service} {instance:064} {current - 1}", body)
    assert first[0] == "rates", f"the round ended too soon: {first}"
    listed = {name: Fraction(rate) for rate, name in (line.split(" ", 1) for line in lines)}
    return listed, Fraction(first[5])


def metered(connection, current, service, instance, body, replaces=None):
    """Returns each listed operation's rate and limit, and the defaults."""
    header = f"{service} {instance:064} {current - 1}"
    if replaces is not None:
        header += f" {replaces:064}"
    first, lines = ask(connection, header, body, "metered")
    assert first[0] == "limits", f"the round ended too soon: {first}"
    rows = (line.split(" ", 2) for line in lines)
    listed = {name: (Fraction(rate), int(limit)) for rate, limit, name in rows}
    return listed, (Fraction(first[5]), int(first[6]))


def exact_rates(connection, current, service):
    """Asks again about whatever got the default, until every operation has been listed."""
    rates, defaults = {}, {}
    for names, _ in pack(TRAFFIC[service]):
        while names:
            body = "".join(f"0 0 1 {name}\n" for name in names)
            listed, default = report(connection, current, service, 0, body)
            rates.update(listed)
            names = [name for name in names if name not in listed]
            defaults.update((name, max(default, defaults.get(name, 0))) for name in names)
    assert all(default <= rates[name] for name, default in defaults.items())
    return rates


def exact_limits(connection, current, service, rates):
    """Asks about each operation alone, and checks what a full datagram is told against that."""
    limits = []
    for names, body in pack(TRAFFIC[service]):
        listed, defaults = metered(connection, current, service, 1, body)
        for name in names:
            rate, limit = metered(connection, current, service, 1, f"0 0 1 {name}")[0][name]
            requests, _, trace_bytes = TRAFFIC[service][name]
            assert rate == rates[name] and limit >= int(rate * requests * trace_bytes)
            if name in listed:
                assert listed[name] == (rate, limit)
            else:
                assert defaults[0] <= rate and defaults[1] <= limit
            limits.append(limit)
    return limits


def check_deploy(connection, current, service):
    """Replaces every instance. They all sent the same lines, and only 1 has asked for limits."""
    for _, body in pack(TRAFFIC[service], header_size=185):
        due = metered(connection, current, service, 1, body)
        for old in range(INSTANCES[service]):
            new_reply = metered(connection, current, service, 100 + old, body, replaces=old)
            old_reply = metered(connection, current, service, old, body)
            first, (listed, defaults) = (old_reply, new_reply) if old == 1 else (new_reply, old_reply)
            assert first == due
            assert set(listed.values()) == {defaults} == {(0, 0)}


def cost(service, rates):
    each = sum(rates[name] * count[0] * count[2] for name, count in TRAFFIC[service].items())
    return each * INSTANCES[service]


def check_fleet(connection):
    bodies = {service: pack(traffic) for service, traffic in TRAFFIC.items()}
    current = wait_for_next_round(connection)
    started = time.monotonic()
    for service in ["flood", "shop", "search", "search", "shop"]:
        for instance in range(INSTANCES[service]):
            for _, body in bodies[service]:
                report(connection, current, service, instance, body)
    report(connection, current, "flood", 99, "1 0 1 extra\n")
    print(f"reported a full round in {time.monotonic() - started:.2f} s")

    current = wait_for_next_round(connection)
    started = time.monotonic()
    assert report(connection, current, "flood", 99, "1 0 1 extra\n")[0] == {"extra": 0}
    print(f"planned it in {time.monotonic() - started:.3f} s")

    rates = {service: exact_rates(connection, current, service) for service in TRAFFIC}
    costs = {service: cost(service, rates[service]) for service in TRAFFIC}

    # Each rate is rounded down by less than a billionth.
    rounding = sum(cost(service, dict.fromkeys(TRAFFIC[service], 1)) for service in TRAFFIC) / 1e9
    assert BUDGET - rounding <= sum(costs.values()) <= BUDGET
    for service, weight in WEIGHTS.items():
        assert costs[service] >= BUDGET * 0.8 * weight / sum(WEIGHTS.values())
    assert rates["shop"]["POST /refunds"] == 1

    # A service's instances all sent the same lines, and each limit loses less than a byte.
    limits = []
    for service, instances in INSTANCES.items():
        limits += exact_limits(connection, current, service, rates[service]) * instances
    assert BUDGET - len(limits) < sum(limits) <= BUDGET

    for service in TRAFFIC:
        check_deploy(connection, current, service)


def with_server(check, **settings):
    """Calls `check` with a connection to a new server, and returns the lines of its log."""
    teams = [{"name": name, "weight": w, "services": [name]} for name, w in WEIGHTS.items()]
    config = {"bytes_per_second": BYTES_PER_SECOND, "round_seconds": ROUND_SECONDS, "teams": teams}
    with open("config.json", "w") as file:
        json.dump(config | settings, file)

    port = int(os.environ["PORT"])
    command = [os.environ["PROGRAM"], "--listen", f"127.0.0.1:{port}", "--config", "config.json"]
    server = subprocess.Popen(command, stdout=subprocess.PIPE, stderr=subprocess.PIPE)
    try:
        assert server.stdout.readline().startswith(b"listening on")
        with socket.socket(socket.AF_INET, socket.SOCK_DGRAM) as connection:
            connection.connect(("127.0.0.1", port))
            connection.settimeout(1)
            connection.send(b"")
            connection.send(b"\n" * LARGEST_DATAGRAM)
            check(connection)
        server.terminate()
        assert server.wait(10) == 0
    finally:
        server.kill()
        log = server.stderr.read().decode()
        print(log, end="")
    return log.splitlines()


if __name__ == "__main__":
    with_server(check_fleet)
