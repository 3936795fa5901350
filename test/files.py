#!/usr/bin/env python3
"""Gives the built server files as its output, which are reused, full, cut short or unreadable."""
import json
import os
import resource
from pathlib import Path

from support.machine import need_linux
from support.outputs import LARGEST, assert_lines, assert_reading_ends_the_server, start_on
from support.sensor import welcomed_sensor


def appending(name):
    return os.open(name, os.O_WRONLY | os.O_CREAT | os.O_APPEND)


def append_a_reading(name):
    """Starts the server on this file, and returns what one reading adds to it, and its sensor."""
    before = Path(name).read_bytes()
    with start_on(appending(name)):
        sensor = welcomed_sensor()
        assert sensor.ack_of(1, LARGEST) == 1
    after = Path(name).read_bytes()
    assert after.startswith(before)
    return after[len(before):], sensor


def a_restarted_server_appends_to_its_file_and_knows_no_session():
    with start_on(appending("reused")) as server:
        sensor = welcomed_sensor()
        first_session = sensor.session
        assert sensor.ack_of(1, b"21.5") == 1
        server.stop()
    with start_on(appending("reused")) as server:
        assert sensor.reply_to(sensor.reading(1, b"21.5")) is None
        assert sensor.shake_hands() != first_session
        assert sensor.ack_of(1, b"21.5") == 1
        server.stop()
    server.assert_last_counts(sessions_created=1, readings_delivered=1, rejected_no_session=1)
    lines = map(json.loads, Path("reused").read_bytes().splitlines())
    assert [(line["session"], line["number"], line["data"]) for line in lines] == [
        (first_session.hex(), 1, "32312e35"),
        (sensor.session.hex(), 1, "32312e35"),
    ]


def a_full_disk_ends_the_server():
    with start_on(os.open("/dev/full", os.O_WRONLY)) as server:
        assert_reading_ends_the_server(server, welcomed_sensor(), 1)


def a_restart_ends_the_line_that_a_full_disk_cut_short():
    with start_on(appending("limited")) as server:
        resource.prlimit(server.process.pid, resource.RLIMIT_FSIZE, (4096, 4096))
        sensor = welcomed_sensor()
        assert sensor.ack_of(1, LARGEST) == 1
        assert_reading_ends_the_server(server, sensor, 2)
    assert os.path.getsize("limited") == 4096

    Path("cut").write_bytes(b'{"time":"2027-01-07T14:57')
    for name in ["limited", "cut"]:
        added, sensor = append_a_reading(name)
        assert added.startswith(b"\n"), added[:40]
        assert_lines(added[1:], sensor, 1, 1)
        assert_lines(*append_a_reading(name), 1, 1)

    Path("empty").touch()
    assert_lines(*append_a_reading("empty"), 1, 1)


def a_cut_line_is_left_alone_until_a_reading_is_delivered():
    Path("untouched").write_bytes(b'{"time":')
    with start_on(appending("untouched")) as server:
        sensor = welcomed_sensor()
        assert sensor.check_in() == 0 and sensor.ack_of(2, b"21.5") == 0
        sensor.say_goodbye()
        server.stop()
    assert Path("untouched").read_bytes() == b'{"time":'


def a_file_that_may_not_be_read_is_only_appended_to():
    with open("unreadable", "w+b", buffering=0) as file:
        file.write(b"{")
        output = appending("unreadable")
        os.chmod("unreadable", 0o200)
        with start_on(output) as server:
            sensor = welcomed_sensor()
            assert sensor.ack_of(1, LARGEST) == 1
            server.stop()
        assert server.messages() == ["counts"]
        assert_lines(file.read(), sensor, 1, 1)


need_linux()
a_restarted_server_appends_to_its_file_and_knows_no_session()
a_full_disk_ends_the_server()
a_restart_ends_the_line_that_a_full_disk_cut_short()
a_cut_line_is_left_alone_until_a_reading_is_delivered()
a_file_that_may_not_be_read_is_only_appended_to()
