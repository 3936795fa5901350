#!/usr/bin/env python3
"""Checks the default quota, and who shares a quota on real IPv6 sockets.

A socket at ::ffff:127.0.0.1 gets IPv4 senders in the mapped form that one at :: does, but only
from this machine.
"""
import contextlib
import errno
import json
import os
import socket
import subprocess
import sys

MAX_PER_NETWORK = 10_000  # the server's default
PORT = int(os.environ["PORT"])
FIRST_HELLO = b"SG\x01\x01" + bytes(16)


@contextlib.contextmanager
def gateway(host, *flags):
    """Runs the server, and yields a dict that gets its last counts once it has stopped."""
    command = [os.environ["PROGRAM"], "--listen", f"{host}:{PORT}", *flags]
    server = subprocess.Popen(command, stdout=subprocess.PIPE, stderr=subprocess.PIPE)
    try:
        assert json.loads(server.stderr.readline())["msg"] == "listening"
        counts = {}
        yield counts
        server.terminate()
        _, log = server.communicate(timeout=10)
        assert server.returncode == 0
        counts.update(json.loads(log.splitlines()[-1]))
    finally:
        server.kill()


def sensor(address, port=0):
    is_ipv6 = ":" in address
    sock = socket.socket(socket.AF_INET6 if is_ipv6 else socket.AF_INET, socket.SOCK_DGRAM)
    sock.bind((address, port))
    sock.connect(("::1" if is_ipv6 else "127.0.0.1", PORT))
    sock.settimeout(10)
    return sock


def sensors_on_each_port(address):
    for port in range(1024, 65_536):
        try:
            sock = sensor(address, port)
        except OSError as error:
            if error.errno != errno.EADDRINUSE:
                raise
        else:
            with sock:
                yield sock


def shake_hands(sock, gets_in):
    sock.send(FIRST_HELLO)
    sock.send(b"SG\x01\x03" + sock.recv(100)[4:])
    if gets_in:
        assert sock.recv(100).startswith(b"SG\x01\x04")
    else:
        # Replies come in order, so if this one's cookie is next, there was no welcome.
        sock.send(FIRST_HELLO)
        assert sock.recv(100).startswith(b"SG\x01\x02")


def one_address_gets_the_default_quota():
    with gateway("127.0.0.1") as counts:
        for number, sock in zip(range(MAX_PER_NETWORK + 1), sensors_on_each_port("127.0.0.2")):
            shake_hands(sock, gets_in=number < MAX_PER_NETWORK)
    assert counts["live_sessions"] == MAX_PER_NETWORK and counts["rejected_network_full"] == 1


def sensors_that_say_goodbye_never_fill_their_quota():
    with gateway("127.0.0.1", "--max-per-network", "100") as counts:
        for _, sock in zip(range(1000), sensors_on_each_port("127.0.0.2")):
            sock.send(FIRST_HELLO)
            sock.send(b"SG\x01\x03" + sock.recv(100)[4:])
            sock.send(b"SG\x01\x07" + sock.recv(100)[4:])
            sock.send(FIRST_HELLO)
            assert sock.recv(100).startswith(b"SG\x01\x02"), "a goodbye gets no reply"
    assert (counts["goodbyes"], counts["live_sessions"]) == (1000, 0), counts


def ipv4_senders_have_a_quota_each():
    sensors = [sensor(address) for address in ["127.0.0.2", "127.0.0.2", "127.0.0.3", "127.99.0.2"]]
    with gateway("[::ffff:127.0.0.1]", "--max-per-network", "1") as counts:
        for sock, gets_in in zip(sensors, [True, False, True, True]):
            shake_hands(sock, gets_in)
    assert (counts["live_sessions"], counts["rejected_network_full"]) == (3, 1), counts


def an_ipv6_sender_has_one_quota_for_all_its_ports():
    sensors = [sensor("::1") for _ in range(3)]
    with gateway("[::1]", "--max-per-network", "2") as counts:
        for sock, gets_in in zip(sensors, [True, True, False]):
            shake_hands(sock, gets_in)
    assert (counts["live_sessions"], counts["rejected_network_full"]) == (2, 1), counts


def skip(reason):
    with open(os.environ["SKIP_FILE"], "w") as file:
        file.write(reason)


def main():
    if sys.platform != "linux":
        return skip("it needs Linux's loopback addresses")
    one_address_gets_the_default_quota()
    sensors_that_say_goodbye_never_fill_their_quota()

    try:
        sensor("::1").close()
    except OSError:
        return skip("the rest of it needs IPv6")

    ipv4_senders_have_a_quota_each()
    an_ipv6_sender_has_one_quota_for_all_its_ports()


main()
