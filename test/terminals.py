#!/usr/bin/env python3
"""Gives the built server terminals that nobody reads, as its output and as its log."""
import contextlib
import fcntl
import json
import os
import pty
import subprocess
import termios
import time

from support.machine import need_linux, skip
from support.outputs import LARGEST, assert_lines, drain, fill_output, raw_terminal, start_on
from support.sensor import GOODBYE, SECOND_HELLO, packet, welcomed_sensor
from support.server import Server, obey_permissions

WRITABLE_MODES = [0o200, 0o620]


def terminals_with_less_and_less_room():
    """A test may need several, since a terminal can happen to fill between two lines."""
    for spaces in range(0, 4000, 250):
        reader, writer = raw_terminal()
        os.write(writer, b" " * spaces)
        yield reader, os.dup(writer)
    raise AssertionError("no terminal took just part of a line")


def terminal_with_mode(mode):
    reader, writer = pty.openpty()
    os.fchmod(writer, mode)
    return reader, writer


def fill_terminal(sensor):
    """Returns the number of the last reading that was delivered."""
    last = fill_output(sensor)
    while True:
        time.sleep(0.5)  # The system may still be moving what was written to a second buffer.
        if (ack := sensor.ack_of(last + 1, LARGEST)) == last:
            return last
        last = fill_output(sensor, ack + 1)


def a_terminal_that_takes_part_of_a_line_gets_the_rest():
    for reader, writer in terminals_with_less_and_less_room():
        with start_on(writer) as server:
            sensor = welcomed_sensor()
            last = fill_terminal(sensor)
            assert welcomed_sensor().ack_of(1, LARGEST) == 0

            output = drain(reader)
            written = sensor.check_in()
            assert_lines(output, sensor, 1, written)
            assert sensor.ack_of(written + 1, LARGEST) == written + 1
            assert_lines(drain(reader), sensor, written + 1, written + 1)
            server.stop()
        assert server.messages() == ["counts"]
        server.assert_last_counts(readings_delivered=written + 1)
        if written == last + 1:
            return


def sigterm_works_while_a_line_is_stuck():
    for reader, writer in terminals_with_less_and_less_room():
        with start_on(writer) as server:
            last = fill_terminal(welcomed_sensor())
            server.process.terminate()
            server.process.wait(5)
            output = drain(reader)
            was_stuck = not output.endswith(b"\n")
            server.wait_for_exit(1 if was_stuck else 0)
        assert output.count(b"\n") == last
        server.assert_last_counts(readings_delivered=last)
        if was_stuck:
            assert server.messages() == ["output failed", "counts"]
            return


def assert_it_answers_and_stops(server):
    welcomed_sensor()
    server.process.terminate()
    server.process.wait(2)


def a_full_output_that_is_accepted_never_stops_the_server():
    forbidden_pipe = os.pipe()  # Unlike a terminal, it works even if the server can't open it.
    os.fchmod(forbidden_pipe[1], 0)
    for _, writer in [*map(terminal_with_mode, WRITABLE_MODES), forbidden_pipe]:
        with Server.start("--report-every", "1s", output=writer) as server:
            fill_terminal(welcomed_sensor())
            assert_it_answers_and_stops(server)


def leave_room_for_a_few_reports(reader, writer):
    os.set_blocking(writer, False)
    for _ in range(3):
        with contextlib.suppress(BlockingIOError):
            while True:
                os.write(writer, b" " * 100)
        time.sleep(0.1)
    os.set_blocking(writer, True)
    os.read(reader, 4096)


def a_full_terminal_that_is_accepted_as_the_log_never_stops_the_server():
    for reader, writer in map(terminal_with_mode, WRITABLE_MODES):
        with Server("--report-every", "1s", log=writer) as server, open(reader, "rb", 0) as log:
            assert json.loads(log.readline())["msg"] == "listening"
            leave_room_for_a_few_reports(reader, writer)
            for _ in range(5):
                sensor = welcomed_sensor()
                for kind in [0, SECOND_HELLO, GOODBYE]:  # Each rejection adds a line to a report.
                    sensor.send(packet(kind))
                time.sleep(1)
            assert_it_answers_and_stops(server)


def go_through_dev_tty():
    """Makes the output or the log the controlling terminal, and opens it again as /dev/tty."""
    stream = 1 if os.isatty(1) else 2
    os.setsid()
    fcntl.ioctl(stream, termios.TIOCSCTTY, 0)
    os.dup2(os.open("/dev/tty", os.O_WRONLY), stream)


def terminals_that_the_server_cannot_open():
    """Yields each one's reader and writer, and what the server's process has to do first."""
    yield *pty.openpty(), go_through_dev_tty
    for mode in [0, 0o400]:
        yield *terminal_with_mode(mode), obey_permissions
    reader, exclusive = pty.openpty()
    fcntl.ioctl(exclusive, termios.TIOCEXCL)
    yield reader, exclusive, obey_permissions


def assert_is_refusal(message, stream):
    assert stream in message and b"a file or a pipe" in message, message


def a_terminal_that_cannot_be_opened_is_refused_as_the_output():
    for _, writer, prepare in terminals_that_the_server_cannot_open():
        with Server(output=writer, prepare=prepare) as server:
            assert server.process.wait(10) == 1
            assert_is_refusal(server.process.stderr.read(), b"standard output")


def a_terminal_that_cannot_be_opened_is_refused_as_the_log():
    for reader, writer, prepare in terminals_that_the_server_cannot_open():
        with Server(log=writer, prepare=prepare) as server:
            assert server.process.wait(10) == 1
            assert_is_refusal(drain(reader), b"standard error")


def need_permissions_to_apply():
    os.close(os.open("forbidden", os.O_CREAT, 0))
    if subprocess.run(["test", "-w", "forbidden"], preexec_fn=obey_permissions).returncode == 0:
        skip("the rest of it needs a server that has to obey permissions")


need_linux()
a_terminal_that_takes_part_of_a_line_gets_the_rest()
sigterm_works_while_a_line_is_stuck()
a_full_output_that_is_accepted_never_stops_the_server()
a_full_terminal_that_is_accepted_as_the_log_never_stops_the_server()

need_permissions_to_apply()
a_terminal_that_cannot_be_opened_is_refused_as_the_output()
a_terminal_that_cannot_be_opened_is_refused_as_the_log()
