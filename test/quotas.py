#!/usr/bin/env python3
"""Checks who shares a quota on real IPv6 sockets, since a simulated one could differ.

A socket at ::ffff:127.0.0.1 gets IPv4 senders in the mapped form that one at :: does, but only
from this machine.
"""
import contextlib
import json
import os
import socket
import subprocess

PORT = int(os.environ["PORT"])
FIRST_HELLO = b"SG\x01\x01" + bytes(16)


@contextlib.contextmanager
def gateway(host, *flags):
    """Runs the server, and yields a dict that gets its last counts once it has stopped."""
    command = [os.environ["PROGRAM"], "--listen", f"{host}:{PORT}", *flags]
    server = subprocess.Popen(command, stdout=subprocess.PIPE, stderr=subprocess.PIPE)
    try:
        assert server.stdout.readline().startswith(b"listening on")
        counts = {}
        yield counts
        server.terminate()
        _, log = server.communicate(timeout=10)
        assert server.returncode == 0
        counts.update(json.loads(log.splitlines()[-1]))
    finally:
        server.kill()


def sensor(address):
    is_ipv6 = ":" in address
    sock = socket.socket(socket.AF_INET6 if is_ipv6 else socket.AF_INET, socket.SOCK_DGRAM)
    sock.bind((address, 0))
    sock.connect(("::1" if is_ipv6 else "127.0.0.1", PORT))
    sock.settimeout(10)
    return sock


def gets_in(sock):
    sock.send(FIRST_HELLO)
    sock.send(b"SG\x01\x03" + sock.recv(100)[4:])

    # Replies come in order, so if this one's cookie is next, the second hello was turned away.
    sock.send(FIRST_HELLO)
    if sock.recv(100).startswith(b"SG\x01\x02"):
        return False
    sock.recv(100)
    return True


def ipv4_senders_have_a_quota_each():
    sensors = [sensor(address) for address in ["127.0.0.2", "127.0.0.2", "127.0.0.3", "127.1.0.2"]]
    with gateway("[::ffff:127.0.0.1]", "--max-per-network", "1") as counts:
        assert [gets_in(sock) for sock in sensors] == [True, False, True, True]
    assert (counts["live_sessions"], counts["rejected_network_full"]) == (3, 1), counts


def an_ipv6_sender_has_one_quota_for_all_its_ports():
    sensors = [sensor("::1") for _ in range(3)]
    with gateway("[::1]", "--max-per-network", "2") as counts:
        assert [gets_in(sock) for sock in sensors] == [True, True, False]
    assert (counts["live_sessions"], counts["rejected_network_full"]) == (2, 1), counts


def main():
    try:
        for address in ["127.1.0.2", "::1"]:
            sensor(address).close()
    except OSError:
        with open(os.environ["SKIP_FILE"], "w") as skip:
            skip.write("it needs IPv6, and Linux's loopback addresses")
        return

    ipv4_senders_have_a_quota_each()
    an_ipv6_sender_has_one_quota_for_all_its_ports()


main()
