#!/usr/bin/env python3
"""Checks the default quota, the limit on ended sessions, and who shares a quota on IPv6 sockets.

A socket at ::ffff:127.0.0.1 gets IPv4 senders in the mapped form that one at :: does, but only
from this machine.
"""
import contextlib
import errno
import json
import os
import socket
import subprocess
import sys

MAX_PER_NETWORK = 10_000  # the server's default
PORT = int(os.environ["PORT"])
FIRST_HELLO = b"SG\x01\x01" + bytes(16)


@contextlib.contextmanager
def gateway(host, *flags):
    """Runs the server, and yields a dict that gets its last counts once it has stopped."""
    command = [os.environ["PROGRAM"], "--listen", f"{host}:{PORT}", *flags]
    server = subprocess.Popen(command, stdout=subprocess.PIPE, stderr=subprocess.PIPE)
    try:
        assert json.loads(server.stderr.readline())["msg"] == "listening"
        counts = {}
        yield counts
        server.terminate()
        _, log = server.communicate(timeout=10)
        assert server.returncode == 0
        counts.update(json.loads(log.splitlines()[-1]))
    finally:
        server.kill()


def sensor(address, port=0):
    is_ipv6 = ":" in address
    sock = socket.socket(socket.AF_INET6 if is_ipv6 else socket.AF_INET, socket.SOCK_DGRAM)
    sock.bind((address, port))
    sock.connect(("::1" if is_ipv6 else "127.0.0.1", PORT))
    sock.settimeout(10)
    return sock


def sensors_on_each_port(address):
    for port in range(1024, 65_536):
        try:
            sock = sensor(address, port)
        except OSError as error:
            if error.errno != errno.EADDRINUSE:
                raise
        else:
            with sock:
                yield sock


def shake_hands(sock, gets_in):
    sock.send(FIRST_HELLO)
    sock.send(b"SG\x01\x03" + sock.recv(100)[4:])
    if gets_in:
        assert sock.recv(100).startswith(b"SG\x01\x04")
    else:
        # Replies come in order, so if this one's cookie is next, there was no welcome.
        sock.send(FIRST_HELLO)
        assert sock.recv(100).startswith(b"SG\x01\x02")


def open_session(sock):
    """Returns the second hello that opened it, and its id."""
    sock.send(FIRST_HELLO)
    echo = b"SG\x01\x03" + sock.recv(100)[4:]
    sock.send(echo)
    welcome = sock.recv(100)
    assert welcome.startswith(b"SG\x01\x04")
    return echo, welcome[4:]


def ack_of(sock, session, number=0, data=b""):
    """Sends a reading or a check-in, and returns its ack's number, or None if it gets no reply."""
    sock.send(b"SG\x01\x05" + session + number.to_bytes(8, "big") + data)
    sock.send(FIRST_HELLO)
    reply = sock.recv(100)
    if reply.startswith(b"SG\x01\x02"):
        return None
    assert reply[:20] == b"SG\x01\x06" + session and sock.recv(100).startswith(b"SG\x01\x02")
    return int.from_bytes(reply[20:], "big")


def goodbye_ends(sock, session):
    sock.send(b"SG\x01\x07" + session)
    return ack_of(sock, session) is None


def one_address_gets_the_default_quota():
    with gateway("127.0.0.1") as counts:
        for number, sock in zip(range(MAX_PER_NETWORK + 1), sensors_on_each_port("127.0.0.2")):
            shake_hands(sock, gets_in=number < MAX_PER_NETWORK)
    assert counts["live_sessions"] == MAX_PER_NETWORK and counts["rejected_network_full"] == 1


def sensors_that_say_goodbye_never_fill_their_quota():
    with gateway("127.0.0.1", "--max-per-network", "100") as counts:
        for _, sock in zip(range(1000), sensors_on_each_port("127.0.0.2")):
            sock.send(FIRST_HELLO)
            sock.send(b"SG\x01\x03" + sock.recv(100)[4:])
            sock.send(b"SG\x01\x07" + sock.recv(100)[4:])
            sock.send(FIRST_HELLO)
            assert sock.recv(100).startswith(b"SG\x01\x02"), "a goodbye gets no reply"
    assert (counts["goodbyes"], counts["live_sessions"]) == (1000, 0), counts


def a_small_server_remembers_ten_thousand_ended_sessions():
    ann, bo = sensor("127.0.0.1"), sensor("127.0.0.1")
    flags = "--max-sessions", "100", "--max-per-network", "10", "--bucket", "10m"
    with gateway("127.0.0.1", *flags) as counts:
        ann_echo, ann_id = open_session(ann)
        assert ack_of(ann, ann_id, 1, b"21.5") == 1 and goodbye_ends(ann, ann_id)
        others = sensors_on_each_port("127.0.0.2")
        for number, sock in zip(range(10_009), others):
            assert goodbye_ends(sock, open_session(sock)[1]) == (number < 9_999), number
        shake_hands(next(others), gets_in=False)

        # Ann wasn't forgotten to make room, and her return makes room for one more.
        _, bo_id = open_session(bo)
        ann.send(ann_echo)
        assert ann.recv(100) == b"SG\x01\x04" + ann_id and ack_of(ann, ann_id) == 1
        assert goodbye_ends(bo, bo_id)
        ann.send(b"SG\x01\x07" + bo_id)
        assert not goodbye_ends(ann, ann_id)
    expected = {
        "sessions_created": 10_011,
        "live_sessions": 11,
        "goodbyes": 10_001,
        "rejected_too_many_ended": 11,
        "rejected_network_full": 1,
        "rejected_wrong_id": 1,
    }
    assert {name: counts[name] for name in expected} == expected, counts


def a_larger_server_remembers_as_many_as_may_be_live():
    with gateway("127.0.0.1", "--max-sessions", "20000", "--bucket", "10m") as counts:
        for number, sock in zip(range(20_001), sensors_on_each_port("127.0.0.2")):
            assert goodbye_ends(sock, open_session(sock)[1]) == (number < 20_000), number
    assert (counts["goodbyes"], counts["rejected_too_many_ended"]) == (20_000, 1), counts


def ipv4_senders_have_a_quota_each():
    sensors = [sensor(address) for address in ["127.0.0.2", "127.0.0.2", "127.0.0.3", "127.99.0.2"]]
    with gateway("[::ffff:127.0.0.1]", "--max-per-network", "1") as counts:
        for sock, gets_in in zip(sensors, [True, False, True, True]):
            shake_hands(sock, gets_in)
    assert (counts["live_sessions"], counts["rejected_network_full"]) == (3, 1), counts


def an_ipv6_sender_has_one_quota_for_all_its_ports():
    sensors = [sensor("::1") for _ in range(3)]
    with gateway("[::1]", "--max-per-network", "2") as counts:
        for sock, gets_in in zip(sensors, [True, True, False]):
            shake_hands(sock, gets_in)
    assert (counts["live_sessions"], counts["rejected_network_full"]) == (2, 1), counts


def skip(reason):
    with open(os.environ["SKIP_FILE"], "w") as file:
        file.write(reason)


def main():
    if sys.platform != "linux":
        return skip("it needs Linux's loopback addresses")
    one_address_gets_the_default_quota()
    sensors_that_say_goodbye_never_fill_their_quota()
    a_small_server_remembers_ten_thousand_ended_sessions()
    a_larger_server_remembers_as_many_as_may_be_live()

    try:
        sensor("::1").close()
    except OSError:
        return skip("the rest of it needs IPv6")

    ipv4_senders_have_a_quota_each()
    an_ipv6_sender_has_one_quota_for_all_its_ports()


main()
