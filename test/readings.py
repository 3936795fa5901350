#!/usr/bin/env python3
"""Delivers readings through the built server to an output that works, and reads their lines."""
import datetime
import json
import os
import signal
import subprocess
import sys
import time
from pathlib import Path

from support.machine import need_ipv6, need_linux
from support.outputs import LARGEST, assert_lines, start_on
from support.sensor import ACK, Sensor, welcomed_sensor
from support.server import PORT, Server

EXAMPLE = Path(__file__).parent.parent / "examples" / "send_reading.py"


def the_example_sensor_delivers_its_reading_and_says_goodbye():
    with Server.start() as server:
        command = [sys.executable, EXAMPLE, f"127.0.0.1:{PORT}", "21.5"]
        printed = subprocess.check_output(command, text=True, timeout=10)
        Sensor().fetch_echo()  # Once this is answered, the goodbye has been handled.
        server.stop()
    line = json.loads(server.output)
    assert (line["number"], line["data"]) == (1, "32312e35")
    assert printed == f"delivered reading 1 of session {line['session']}\n"
    server.assert_last_counts(goodbyes=1, live_sessions=0)


def readings_that_are_sent_without_waiting_are_all_written_to_a_file():
    with start_on(os.open("readings", os.O_WRONLY | os.O_CREAT)):
        sensor = welcomed_sensor()
        for first in range(1, 20_000, 20):
            for number in range(first, first + 20):
                sensor.send(sensor.reading(number, LARGEST))
            for number in range(first, first + 20):
                assert sensor.number_in(sensor.receive(ACK)) == number
        assert_lines(Path("readings").read_bytes(), sensor, 1, 20_000)


def a_line_shows_its_sender_and_time(host, sensor_address, shown):
    reader, writer = os.pipe()
    with start_on(writer, host):
        sensor = welcomed_sensor(sensor_address)
        assert sensor.ack_of(1, b"21.5") == 1
        line = json.loads(os.read(reader, 4096))
    handled = datetime.datetime.strptime(line.pop("time"), "%Y-%m-%dT%H:%M:%S.%f%z")
    assert abs(handled.timestamp() - time.time()) < 10
    sender, session = f"{shown}:{sensor.port}", sensor.session.hex()
    assert line == {"from": sender, "session": session, "number": 1, "data": "32312e35"}


def ctrl_c_stops_the_server_with_a_last_report():
    _, writer = os.pipe()
    with start_on(writer) as server:
        assert welcomed_sensor().ack_of(1, b"21.5") == 1
        server.stop(by=signal.SIGINT)
    server.assert_last_counts(live_sessions=1, readings_delivered=1)


need_linux()
the_example_sensor_delivers_its_reading_and_says_goodbye()
ctrl_c_stops_the_server_with_a_last_report()
readings_that_are_sent_without_waiting_are_all_written_to_a_file()
a_line_shows_its_sender_and_time("127.0.0.1", "127.0.0.1", shown="127.0.0.1")

need_ipv6()
a_line_shows_its_sender_and_time("[::1]", "::1", shown="[::1]")
a_line_shows_its_sender_and_time("[::ffff:127.0.0.1]", "127.0.0.1", shown="127.0.0.1")
