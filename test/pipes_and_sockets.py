#!/usr/bin/env python3
"""Gives the built server's output readers that fall behind, resume, stop sending and close."""
import itertools
import os
import socket
import time

from support.machine import need_linux
from support.outputs import (LARGEST, assert_lines, assert_reading_ends_the_server, drain,
                             fill_output, raw_terminal, start_on)
from support.sensor import welcomed_sensor


def tcp_connection():
    with socket.create_server(("127.0.0.1", 0)) as listener:
        writer = socket.create_connection(listener.getsockname())
        return listener.accept()[0], writer


def is_delivered(sensor, number, seconds=10):
    """Sends a reading again and again, until an ack covers it or the time is up."""
    deadline = time.monotonic() + seconds
    while sensor.ack_of(number, LARGEST) != number:
        if time.monotonic() > deadline:
            return False
        time.sleep(0.005)
    return True


def a_pipe_fills_resumes_and_closes():
    reader, writer = os.pipe()
    with start_on(writer) as server:
        sensor = welcomed_sensor()
        last = fill_output(sensor)
        before, started = server.resident_kb(), time.monotonic()
        for _ in range(10_000):
            assert sensor.ack_of(last + 1, LARGEST) == last
        seconds, growth = time.monotonic() - started, server.resident_kb() - before
        print(f"10,000 deferred readings: {seconds:.2f} s, and memory grew by {growth} KB")
        assert seconds < 5 and growth < 512
        welcomed_sensor()

        assert_lines(drain(reader), sensor, 1, last)
        assert sensor.ack_of(last + 1, LARGEST) == last + 1
        assert_lines(drain(reader), sensor, last + 1, last + 1)

        os.close(reader)
        assert_reading_ends_the_server(server, sensor, last + 2)
    server.assert_last_counts(readings_deferred=10_001)


def sigterm_works_while_a_pipe_is_full():
    reader, writer = os.pipe()
    with start_on(writer) as server:
        sensor = welcomed_sensor()
        last = fill_output(sensor)
        server.stop()
    assert server.messages() == ["counts"]
    server.assert_last_counts(readings_delivered=last)
    assert_lines(os.fdopen(reader, "rb").read(), sensor, 1, last)


def a_tcp_reader_gets_its_lines_until_it_closes():
    for last in [1, 3]:
        reader, writer = tcp_connection()
        with start_on(writer.detach()) as server:
            sensor = welcomed_sensor()
            for number in range(1, last + 1):
                if number == 2:
                    reader.shutdown(socket.SHUT_WR)
                assert sensor.ack_of(number, LARGEST) == number
                assert_lines(drain(reader.fileno()), sensor, number, number)
            reader.close()
            time.sleep(1)
            assert_reading_ends_the_server(server, sensor, last + 1)


def a_tcp_reader_that_keeps_sending_gets_each_line_once():
    reader, writer = tcp_connection()
    reader.sendall(bytes(10_000))
    with start_on(writer.detach()), reader.makefile("rb", buffering=0) as lines:
        sensor = welcomed_sensor()
        for number in range(1, 6):
            assert is_delivered(sensor, number)
            assert_lines(lines.readline(), sensor, number, number)
            reader.sendall(b"OK\n")
        assert drain(reader.fileno()) == b""


def a_full_tcp_reader_that_has_stopped_sending_holds_nobody_up():
    for resumes in [True, False]:
        reader, writer = tcp_connection()
        reader.shutdown(socket.SHUT_WR)
        with start_on(writer.detach()) as server:
            sensor = welcomed_sensor()
            last = 0
            while is_delivered(sensor, last + 1, seconds=1):
                last += 1
            assert welcomed_sensor().ack_of(1, LARGEST) == 0
            if resumes:
                assert_lines(drain(reader.fileno()), sensor, 1, last + 1)
                last += 1
            server.stop(code=0 if resumes else 1, seconds=5)
        server.assert_last_counts(readings_delivered=last)


def outputs_with_readers():
    """Yields each kind. A socket's reader may have sent something, or shut its sending side."""
    yield "a pipe", *os.pipe()
    yield "a terminal", *raw_terminal()
    for connect in [socket.socketpair, tcp_connection]:
        for greeting, is_shut in itertools.product([b"", b"hello"], [False, True]):
            reader, writer = connect()
            reader.sendall(greeting)
            if is_shut:
                reader.shutdown(socket.SHUT_WR)
            yield (connect.__name__, greeting, is_shut), reader.detach(), writer.detach()


def no_reading_is_acked_once_its_reader_has_gone():
    # A system confirms a connection's first few lines at once, and later ones after a delay.
    for last, reads_the_last in [(0, True), (1, True), (1, False), (25, True)]:
        for kind, reader, writer in outputs_with_readers():
            with start_on(writer) as server, open(reader, "rb") as lines:
                sensor = welcomed_sensor()
                try:
                    for number in range(1, last + 1):
                        assert is_delivered(sensor, number)
                        if number < last or reads_the_last:
                            assert_lines(lines.readline(), sensor, number, number)
                    lines.close()
                    assert_reading_ends_the_server(server, sensor, last + 1)
                except Exception as error:
                    raise AssertionError(f"{kind}, closed after {last} lines") from error


need_linux()
a_pipe_fills_resumes_and_closes()
sigterm_works_while_a_pipe_is_full()
a_tcp_reader_gets_its_lines_until_it_closes()
a_tcp_reader_that_keeps_sending_gets_each_line_once()
a_full_tcp_reader_that_has_stopped_sending_holds_nobody_up()
no_reading_is_acked_once_its_reader_has_gone()
