#!/usr/bin/env python3
"""Sends the built server datagrams from addresses and ports that only a forger would use.

They're written to a raw socket. Neither they nor their replies leave the loopback interface.
"""
import itertools
import socket
import struct

from support.machine import need_ipv6, need_linux, skip
from support.sensor import FIRST_HELLO, WELCOME, packet, welcomed_sensor
from support.server import PORT, Server

ADDRESSES = ["::", "::1", "::ffff:127.0.0.2", "fe80::1"]
PORTS = [0, 1]


def raw_socket():
    try:
        return socket.socket(socket.AF_INET6, socket.SOCK_RAW, socket.IPPROTO_RAW)
    except OSError:
        skip("it needs permission to open a raw socket")


def checksum(data):
    total = sum(struct.unpack(f"!{len(data) // 2}H", data))
    return 0xFFFF - total % 0xFFFF


def forge(raw, address, port, payload):
    """Sends a datagram from this address and port. The payload's size has to be even."""
    addresses = b"".join(socket.inet_pton(socket.AF_INET6, end) for end in [address, "::1"])
    size = 8 + len(payload)
    udp_header = struct.pack("!3H", port, PORT, size)
    pseudo_header = addresses + struct.pack("!2I", size, socket.IPPROTO_UDP)
    udp_header += struct.pack("!H", checksum(pseudo_header + udp_header + payload))
    ip_header = struct.pack("!IHBB", 6 << 28, size, socket.IPPROTO_UDP, 64) + addresses
    raw.sendto(ip_header + udp_header + payload, ("::1", 0))


def each_is_judged_and_counted_like_any_other_sender():
    with raw_socket() as raw, Server.start(host="[::1]") as server:
        sensor = welcomed_sensor("::1")
        for address, port in itertools.product(ADDRESSES, PORTS):
            print(f"forging [{address}]:{port}")
            for payload in [b"junk", packet(FIRST_HELLO), sensor.echo]:
                forge(raw, address, port, payload)
            sensor.send(sensor.echo)
            assert sensor.receive(WELCOME) == sensor.session
        server.stop()

    forgers = len(ADDRESSES) * len(PORTS)
    server.assert_last_counts(
        cookies_issued=1 + forgers,
        sessions_created=1,
        rejected_malformed=forgers,
        rejected_wrong_tag=forgers,
    )


need_linux()
need_ipv6()
each_is_judged_and_counted_like_any_other_sender()
