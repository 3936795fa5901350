"""Fills the server's output with readings, and reads their lines back."""
import json
import os
import pty
import select
import tty

from .server import Server

LARGEST = b"\xff" * 1024  # the data of the readings that fill an output


def start_on(output, host="127.0.0.1"):
    """Starts a server that takes over this descriptor, and only logs its counts as it exits."""
    return Server.start("--report-every", "1h", host=host, output=output)


def raw_terminal():
    """Returns the reader and the writer of a terminal that leaves newlines as they are."""
    reader, writer = pty.openpty()
    tty.setraw(writer)
    return reader, writer


def fill_output(sensor, first=1):
    """Sends readings until one isn't delivered, and returns the last that was."""
    number = first
    while (ack := sensor.ack_of(number, LARGEST)) == number:
        number += 1
    assert ack == number - 1
    return ack


def drain(reader):
    output = b""
    while select.select([reader], [], [], 0.5)[0]:
        output += os.read(reader, 1 << 16)
    return output


def assert_lines(output, sensor, first, last):
    """Checks that the output is just the whole lines of these readings, each holding LARGEST."""
    *lines, rest = output.split(b"\n")
    found = [(line["session"], line["number"], line["data"]) for line in map(json.loads, lines)]
    assert rest == b""
    session = sensor.session.hex()
    assert found == [(session, number, LARGEST.hex()) for number in range(first, last + 1)]


def assert_reading_ends_the_server(server, sensor, number):
    """Sends the next reading to a server whose output has failed. It gets no ack and no count."""
    sensor.send(sensor.reading(number, LARGEST))
    server.wait_for_exit(1)
    assert not select.select([sensor.sock], [], [], 0)[0]
    assert server.messages() == ["output failed", "counts"]
    server.assert_last_counts(readings_delivered=number - 1)
