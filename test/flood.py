#!/usr/bin/env python3
"""Floods the built server over real sockets, fills its table, and watches its memory.

Linux treats all of 127.0.0.0/8 as loopback, so each sender here has an address of its own.
"""
import json
import os
import socket
import subprocess
import sys
import time

FORGERS = 100_000
MAX_SESSIONS = 1_000_000  # the server's default
LEAVERS = 100_000
BATCH = 100  # few enough datagrams at once that no buffer drops one
SERVER = ("127.0.0.1", int(os.environ["PORT"]))
FIRST_HELLO = b"SG\x01\x01" + bytes(16)


def sender(number, port=0):
    sock = socket.socket(socket.AF_INET, socket.SOCK_DGRAM)
    sock.bind((socket.inet_ntoa((0x7F010000 + number).to_bytes(4, "big")), port))
    sock.settimeout(10)
    return sock


def batches(count):
    for first in range(0, count, BATCH):
        socks = [sender(number) for number in range(first, first + BATCH)]
        yield socks
        for sock in socks:
            sock.close()


def exchange(socks, packets, reply_kind):
    """Sends a packet from each socket, and returns the bodies of their replies."""
    for sock, packet in zip(socks, packets):
        sock.sendto(packet, SERVER)
    replies = [sock.recv(100) for sock in socks]
    assert all(len(reply) == 20 and reply[:4] == b"SG\x01" + reply_kind for reply in replies)
    return [reply[4:] for reply in replies]


def fetch_echoes(socks):
    cookies = exchange(socks, [FIRST_HELLO] * len(socks), b"\x02")
    return [b"SG\x01\x03" + cookie for cookie in cookies]


def shake_hands(socks):
    return exchange(socks, fetch_echoes(socks), b"\x04")


def resident_kb(server):
    with open(f"/proc/{server.pid}/status") as status:
        return next(int(line.split()[1]) for line in status if line.startswith("VmRSS:"))


def attack(server):
    sensor = sender(MAX_SESSIONS)
    session = shake_hands([sensor])
    sensor.sendto(b"", SERVER)
    sensor.sendto(bytes(65_507), SERVER)  # the largest datagram
    assert shake_hands([sensor]) == session

    # Each forger asks for a cookie, and echoes its neighbor's.
    before = resident_kb(server)
    for socks in batches(FORGERS):
        echoes = fetch_echoes(socks)
        for sock, stolen in zip(socks, echoes[1:] + echoes[:1]):
            sock.sendto(stolen, SERVER)
    assert shake_hands([sensor]) == session
    growth = resident_kb(server) - before
    print(f"{FORGERS} forgers: memory grew by {growth} KB")
    assert growth < 512

    # With the sensor's own session, the table fills just before the last sender.
    started, ports, ids = time.monotonic(), [], []
    for socks in batches(MAX_SESSIONS):
        ports += [sock.getsockname()[1] for sock in socks]
        if len(ports) < MAX_SESSIONS:
            ids += shake_hands(socks)
        else:
            ids += shake_hands(socks[:-1])
            socks[-1].sendto(fetch_echoes(socks[-1:])[0], SERVER)
    assert len(set(ids + session)) == MAX_SESSIONS
    assert shake_hands([sensor]) == session
    size = resident_kb(server) // 1024
    print(f"{MAX_SESSIONS} sessions: {time.monotonic() - started:.0f} s, {size} MB")
    assert size < 400

    # Some say goodbye. Nothing answers that, so the sensor's first hellos set the pace.
    started = time.monotonic()
    for number, (port, session_id) in enumerate(zip(ports, ids[:LEAVERS])):
        with sender(number, port) as sock:
            sock.sendto(b"SG\x01\x07" + session_id, SERVER)
        if number % BATCH == 0:
            fetch_echoes([sensor])
    assert shake_hands([sensor]) == session
    size = resident_kb(server) // 1024
    print(f"{LEAVERS} goodbyes: {time.monotonic() - started:.0f} s, {size} MB")
    assert size < 400


def main():
    if sys.platform != "linux":
        with open(os.environ["SKIP_FILE"], "w") as skip:
            skip.write("it needs Linux's loopback addresses and /proc")
        return

    command = [os.environ["PROGRAM"], "--listen", "%s:%d" % SERVER]
    server = subprocess.Popen(command, stdout=subprocess.PIPE, stderr=subprocess.PIPE)
    try:
        assert json.loads(server.stderr.readline())["msg"] == "listening"
        attack(server)
        server.terminate()
        output, log = server.communicate(timeout=10)
        assert server.returncode == 0 and output == b""
    finally:
        server.kill()

    lines = [json.loads(line) for line in log.splitlines()]
    assert len(lines) < 200, "a flood mustn't fill the log"
    counts = [line for line in lines if line["msg"] == "counts"][-1]
    expected = {
        "hellos": 2 * (5 + FORGERS + MAX_SESSIONS) + LEAVERS // BATCH,
        "cookies_issued": 5 + FORGERS + MAX_SESSIONS + LEAVERS // BATCH,
        "sessions_created": MAX_SESSIONS,
        "goodbyes": LEAVERS,
        "live_sessions": MAX_SESSIONS - LEAVERS,
        "rejected_malformed": 2,
        "rejected_wrong_tag": FORGERS,
        "rejected_server_full": 1,
    }
    assert {name: counts[name] for name in expected} == expected, counts


main()
