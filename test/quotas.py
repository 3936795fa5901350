#!/usr/bin/env python3
"""Checks the default quota, the limit on ended sessions, and who shares a quota on IPv6 sockets.

A socket at ::ffff:127.0.0.1 gets IPv4 senders in the mapped form that one at :: does, but only
from this machine.
"""
import errno

from support.machine import need_ipv6, need_linux
from support.sensor import GOODBYE, WELCOME, Sensor, packet, welcomed_sensor
from support.server import Server

MAX_PER_NETWORK = 10_000  # the server's default


def sensors_on_each_port(address):
    for port in range(1024, 65_536):
        try:
            sensor = Sensor(address, port)
        except OSError as error:
            if error.errno != errno.EADDRINUSE:
                raise
        else:
            with sensor:
                yield sensor


def goodbye_ends_session(sensor):
    sensor.say_goodbye()
    return sensor.check_in() is None


def one_address_gets_the_default_quota():
    with Server.start() as server:
        sensors = sensors_on_each_port("127.0.0.2")
        for _ in range(MAX_PER_NETWORK):
            next(sensors).shake_hands()
        assert next(sensors).is_turned_away()
        server.stop()
    server.assert_last_counts(live_sessions=MAX_PER_NETWORK, rejected_network_full=1)


def sensors_that_say_goodbye_never_fill_their_quota():
    with Server.start("--max-per-network", "100") as server:
        for _, sensor in zip(range(1000), sensors_on_each_port("127.0.0.2")):
            sensor.shake_hands()
            sensor.say_goodbye()
        server.stop()
    server.assert_last_counts(goodbyes=1000, live_sessions=0)


def a_small_server_remembers_ten_thousand_ended_sessions():
    flags = "--max-sessions", "100", "--max-per-network", "10", "--bucket", "10m"
    with Server.start(*flags) as server:
        ann = welcomed_sensor()
        assert ann.ack_of(1, b"21.5") == 1 and goodbye_ends_session(ann)
        others = sensors_on_each_port("127.0.0.2")
        for number, sensor in zip(range(10_009), others):
            sensor.shake_hands()
            assert goodbye_ends_session(sensor) == (number < 9_999), number
        assert next(others).is_turned_away()

        # Ann wasn't forgotten to make room, and her return makes room for one more.
        bo = welcomed_sensor()
        assert ann.reply_to(ann.echo) == packet(WELCOME, ann.session) and ann.check_in() == 1
        assert goodbye_ends_session(bo)
        ann.send(packet(GOODBYE, bo.session))
        assert not goodbye_ends_session(ann)
        server.stop()
    server.assert_last_counts(
        sessions_created=10_011,
        live_sessions=11,
        goodbyes=10_001,
        rejected_too_many_ended=11,
        rejected_network_full=1,
        rejected_wrong_id=1,
    )


def a_larger_server_remembers_as_many_as_may_be_live():
    with Server.start("--max-sessions", "20000", "--bucket", "10m") as server:
        for number, sensor in zip(range(20_001), sensors_on_each_port("127.0.0.2")):
            sensor.shake_hands()
            assert goodbye_ends_session(sensor) == (number < 20_000), number
        server.stop()
    server.assert_last_counts(goodbyes=20_000, rejected_too_many_ended=1)


def ipv4_senders_have_a_quota_each():
    first, its_neighbor, *strangers = [
        Sensor(address) for address in ["127.0.0.2", "127.0.0.2", "127.0.0.3", "127.99.0.2"]
    ]
    with Server.start("--max-per-network", "1", host="[::ffff:127.0.0.1]") as server:
        first.shake_hands()
        assert its_neighbor.is_turned_away()
        for stranger in strangers:
            stranger.shake_hands()
        server.stop()
    server.assert_last_counts(live_sessions=3, rejected_network_full=1)


def an_ipv6_sender_has_one_quota_for_all_its_ports():
    first, second, third = [Sensor("::1") for _ in range(3)]
    with Server.start("--max-per-network", "2", host="[::1]") as server:
        first.shake_hands()
        second.shake_hands()
        assert third.is_turned_away()
        server.stop()
    server.assert_last_counts(live_sessions=2, rejected_network_full=1)


need_linux()
one_address_gets_the_default_quota()
sensors_that_say_goodbye_never_fill_their_quota()
a_small_server_remembers_ten_thousand_ended_sessions()
a_larger_server_remembers_as_many_as_may_be_live()

need_ipv6()
ipv4_senders_have_a_quota_each()
an_ipv6_sender_has_one_quota_for_all_its_ports()
