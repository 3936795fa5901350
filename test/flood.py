#!/usr/bin/env python3
"""Floods the built server over real sockets, fills its table, and watches its memory.

Linux treats all of 127.0.0.0/8 as loopback, so each sender here has an address of its own.
"""
import socket
import time

from support.machine import need_linux
from support.sensor import (COOKIE, FIRST_HELLO, GOODBYE, SECOND_HELLO, WELCOME, Sensor, packet,
                            welcomed_sensor)
from support.server import Server

FORGERS = 100_000
MAX_SESSIONS = 1_000_000  # the server's default
LEAVERS = 100_000
BATCH = 100  # few enough datagrams at once that no buffer drops one


def nth_address(number):
    return socket.inet_ntoa((0x7F010000 + number).to_bytes(4, "big"))


def batches(count):
    for first in range(0, count, BATCH):
        batch = [Sensor(nth_address(number)) for number in range(first, first + BATCH)]
        yield batch
        for sensor in batch:
            sensor.sock.close()


def exchange(batch, datagrams, reply_kind):
    """Has each sensor send its datagram before any waits, and returns their replies' bodies."""
    for sensor, datagram in zip(batch, datagrams):
        sensor.send(datagram)
    return [sensor.receive(reply_kind) for sensor in batch]


def fetch_echoes(batch):
    cookies = exchange(batch, [packet(FIRST_HELLO)] * len(batch), COOKIE)
    return [packet(SECOND_HELLO, cookie) for cookie in cookies]


def assert_keeps_its_session(sensor):
    """Its reply also shows that the server has dealt with all that was sent before."""
    session = sensor.session
    assert sensor.shake_hands() == session


def the_smallest_and_largest_datagrams_are_rejected(bystander):
    bystander.send(b"")
    bystander.send(bytes(65_507))
    assert_keeps_its_session(bystander)


def forgers_take_no_memory(server, bystander):
    """Each forger asks for a cookie, and echoes its neighbor's."""
    before = server.resident_kb()
    for batch in batches(FORGERS):
        echoes = fetch_echoes(batch)
        for forger, stolen in zip(batch, echoes[1:] + echoes[:1]):
            forger.send(stolen)
    assert_keeps_its_session(bystander)
    growth = server.resident_kb() - before
    print(f"{FORGERS} forgers: memory grew by {growth} KB")
    assert growth < 512


def fill_the_table(server, bystander):
    """Returns each sender's port and id. With the bystander's session, the last finds no room."""
    started, ports, ids = time.monotonic(), [], []
    for batch in batches(MAX_SESSIONS):
        ports += [sensor.port for sensor in batch]
        admitted = batch if len(ports) < MAX_SESSIONS else batch[:-1]
        ids += exchange(admitted, fetch_echoes(admitted), WELCOME)
        for latecomer in batch[len(admitted):]:
            latecomer.send(latecomer.fetch_echo())
    assert len({*ids, bystander.session}) == MAX_SESSIONS
    assert_keeps_its_session(bystander)
    size = server.resident_kb() // 1024
    print(f"{MAX_SESSIONS} sessions: {time.monotonic() - started:.0f} s, {size} MB")
    assert size < 400
    return ports, ids


def some_say_goodbye(server, bystander, ports, ids):
    """Nothing answers a goodbye, so the bystander's first hellos set the pace."""
    started = time.monotonic()
    for number in range(LEAVERS):
        with Sensor(nth_address(number), ports[number]) as leaver:
            leaver.send(packet(GOODBYE, ids[number]))
        if number % BATCH == 0:
            bystander.fetch_echo()
    assert_keeps_its_session(bystander)
    size = server.resident_kb() // 1024
    print(f"{LEAVERS} goodbyes: {time.monotonic() - started:.0f} s, {size} MB")
    assert size < 400


def a_flood_is_counted_and_disturbs_no_session():
    with Server.start() as server:
        bystander = welcomed_sensor(nth_address(MAX_SESSIONS))
        the_smallest_and_largest_datagrams_are_rejected(bystander)
        forgers_take_no_memory(server, bystander)
        ports, ids = fill_the_table(server, bystander)
        some_say_goodbye(server, bystander, ports, ids)
        server.stop()

    assert server.output == b""
    assert len(server.log) < 200, "a flood mustn't fill the log"
    handshakes = 5 + FORGERS + MAX_SESSIONS  # The bystander has made five.
    server.assert_last_counts(
        hellos=2 * handshakes + LEAVERS // BATCH,
        cookies_issued=handshakes + LEAVERS // BATCH,
        sessions_created=MAX_SESSIONS,
        goodbyes=LEAVERS,
        live_sessions=MAX_SESSIONS - LEAVERS,
        rejected_malformed=2,
        rejected_wrong_tag=FORGERS,
        rejected_server_full=1,
    )


need_linux()
a_flood_is_counted_and_disturbs_no_session()
