#!/usr/bin/env python3
"""Sends the built server datagrams from addresses and ports that only a forger would use.

They're written to a raw socket. Neither they nor their replies leave the loopback interface.
"""
import itertools
import json
import os
import socket
import struct
import subprocess
import sys

PORT = int(os.environ["PORT"])
FIRST_HELLO = b"SG\x01\x01" + bytes(16)
ADDRESSES = ["::", "::1", "::ffff:127.0.0.2", "fe80::1"]
PORTS = [0, 1]


def checksum(data):
    total = sum(struct.unpack(f"!{len(data) // 2}H", data))
    return 0xFFFF - total % 0xFFFF


def forge(raw, address, port, payload):
    """Sends a datagram from this address and port. The payload's size has to be even."""
    addresses = b"".join(socket.inet_pton(socket.AF_INET6, end) for end in [address, "::1"])
    size = 8 + len(payload)
    udp_header = struct.pack("!3H", port, PORT, size)
    pseudo_header = addresses + struct.pack("!2I", size, socket.IPPROTO_UDP)
    udp_header += struct.pack("!H", checksum(pseudo_header + udp_header + payload))
    ip_header = struct.pack("!IHBB", 6 << 28, size, socket.IPPROTO_UDP, 64) + addresses
    raw.sendto(ip_header + udp_header + payload, ("::1", 0))


def attack(raw, sensor):
    sensor.send(FIRST_HELLO)
    echo = b"SG\x01\x03" + sensor.recv(100)[4:]
    sensor.send(echo)
    welcome = sensor.recv(100)
    assert welcome.startswith(b"SG\x01\x04")

    for address, port in itertools.product(ADDRESSES, PORTS):
        print(f"forging [{address}]:{port}")
        for payload in [b"junk", FIRST_HELLO, echo]:
            forge(raw, address, port, payload)
        sensor.send(echo)
        assert sensor.recv(100) == welcome


def skip(reason):
    with open(os.environ["SKIP_FILE"], "w") as file:
        file.write(reason)


def main():
    if sys.platform != "linux":
        return skip("it needs Linux's raw sockets")
    try:
        raw = socket.socket(socket.AF_INET6, socket.SOCK_RAW, socket.IPPROTO_RAW)
        sensor = socket.socket(socket.AF_INET6, socket.SOCK_DGRAM)
        sensor.connect(("::1", PORT))
    except OSError:
        return skip("it needs IPv6, and permission to open a raw socket")
    sensor.settimeout(10)

    command = [os.environ["PROGRAM"], "--listen", f"[::1]:{PORT}"]
    server = subprocess.Popen(command, stdout=subprocess.PIPE, stderr=subprocess.PIPE)
    try:
        assert json.loads(server.stderr.readline())["msg"] == "listening"
        attack(raw, sensor)
        server.terminate()
        _, log = server.communicate(timeout=10)
        assert server.returncode == 0
    finally:
        server.kill()

    forgers = len(ADDRESSES) * len(PORTS)
    counts = json.loads(log.splitlines()[-1])
    expected = {
        "cookies_issued": 1 + forgers,
        "sessions_created": 1,
        "rejected_malformed": forgers,
        "rejected_wrong_tag": forgers,
    }
    assert {name: counts[name] for name in expected} == expected, counts


main()
