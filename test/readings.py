#!/usr/bin/env python3
"""Delivers readings through the built server to real outputs, which fill up, resume and close."""
import contextlib
import ctypes
import datetime
import itertools
import json
import os
import pty
import resource
import select
import socket
import subprocess
import sys
import time
import tty

PORT = int(os.environ["PORT"])
LARGEST = b"\xff" * 1024


class Sensor:
    def __init__(self, host="127.0.0.1"):
        family = socket.AF_INET6 if ":" in host else socket.AF_INET
        self.sock = socket.socket(family, socket.SOCK_DGRAM)
        self.sock.connect((host, PORT))
        self.sock.settimeout(10)
        self.port = self.sock.getsockname()[1]
        self.sock.send(b"SG\x01\x01" + bytes(16))
        self.sock.send(b"SG\x01\x03" + self.sock.recv(100)[4:])
        self.id = self.sock.recv(100)[4:]

    def send(self, number, data):
        self.sock.send(b"SG\x01\x05" + self.id + number.to_bytes(8, "big") + data)

    def ack_of(self, number, data=LARGEST):
        self.send(number, data)
        ack = self.sock.recv(100)
        assert len(ack) == 28 and ack[:20] == b"SG\x01\x06" + self.id
        return int.from_bytes(ack[20:], "big")

    def deliver(self, number, patience=10):
        """Sends a reading until an ack covers it. Returns whether one did in that many seconds."""
        deadline = time.monotonic() + patience
        while self.ack_of(number) != number:
            if time.monotonic() > deadline:
                return False
            time.sleep(0.005)
        return True

    def fill_output(self, first=1):
        """Sends readings until one isn't delivered, and returns the last that was."""
        number = first
        while (ack := self.ack_of(number)) == number:
            number += 1
        assert ack == number - 1
        return ack


def obey_permissions():
    """Drops root's rights to override permissions. For other users, this fails and needn't work."""
    capbset_drop, dac_override, dac_read_search, sys_admin = 24, 1, 2, 21
    for right in [dac_override, dac_read_search, sys_admin]:
        ctypes.CDLL(None).prctl(capbset_drop, ctypes.c_ulong(right))


@contextlib.contextmanager
def gateway(output, host="127.0.0.1"):
    """Runs the server, which takes over the descriptor `output`."""
    command = [os.environ["PROGRAM"], "--listen", f"{host}:{PORT}", "--report-every", "1h"]
    server = subprocess.Popen(command, stdout=output, stderr=subprocess.PIPE,
                              preexec_fn=obey_permissions)
    os.close(output)
    try:
        assert json.loads(server.stderr.readline())["msg"] == "listening"
        yield server
    finally:
        server.kill()
        server.wait()


def last_log(server, exit_code):
    _, log = server.communicate(timeout=10)
    assert server.returncode == exit_code, (server.returncode, log)
    return [json.loads(line) for line in log.splitlines()]


def drain(reader):
    output = b""
    while select.select([reader], [], [], 0.5)[0]:
        output += os.read(reader, 1 << 16)
    return output


def assert_lines(output, sensor, first, last):
    *lines, rest = output.split(b"\n")
    found = [(line["session"], line["number"], line["data"]) for line in map(json.loads, lines)]
    assert rest == b""
    assert found == [(sensor.id.hex(), number, LARGEST.hex()) for number in range(first, last + 1)]


def resident_kb(server):
    with open(f"/proc/{server.pid}/status") as status:
        return next(int(line.split()[1]) for line in status if line.startswith("VmRSS:"))


def a_pipe_fills_resumes_and_closes():
    reader, writer = os.pipe()
    with gateway(writer) as server:
        sensor = Sensor()
        last = sensor.fill_output()
        before, started = resident_kb(server), time.monotonic()
        for _ in range(10_000):
            assert sensor.ack_of(last + 1) == last
        seconds, growth = time.monotonic() - started, resident_kb(server) - before
        print(f"10,000 deferred readings: {seconds:.2f} s, and memory grew by {growth} KB")
        assert seconds < 5 and growth < 512
        assert len(Sensor().id) == 16

        assert_lines(drain(reader), sensor, 1, last)
        assert sensor.ack_of(last + 1) == last + 1
        assert_lines(drain(reader), sensor, last + 1, last + 1)

        os.close(reader)
        sensor.send(last + 2, LARGEST)
        failure, counts = last_log(server, exit_code=1)
        assert not select.select([sensor.sock], [], [], 0)[0]
    assert failure["msg"] == "output failed"
    assert (counts["readings_delivered"], counts["readings_deferred"]) == (last + 1, 10_001), counts


def sigterm_works_while_a_pipe_is_full():
    reader, writer = os.pipe()
    with gateway(writer) as server:
        sensor = Sensor()
        last = sensor.fill_output()
        server.terminate()
        [counts] = last_log(server, exit_code=0)
    assert counts["readings_delivered"] == last
    assert_lines(os.fdopen(reader, "rb").read(), sensor, 1, last)


def a_file_always_has_room():
    with gateway(os.open("readings", os.O_WRONLY | os.O_CREAT)) as server:
        sensor = Sensor()
        for first in range(1, 20_000, 20):  # Each is sent without waiting for the last one's ack.
            for number in range(first, first + 20):
                sensor.send(number, LARGEST)
            for number in range(first, first + 20):
                assert int.from_bytes(sensor.sock.recv(100)[20:], "big") == number
        with open("readings", "rb") as file:
            assert_lines(file.read(), sensor, 1, 20_000)


def a_full_disk_ends_the_server():
    with gateway(os.open("/dev/full", os.O_WRONLY)) as server:
        Sensor().send(1, b"a")
        failure, counts = last_log(server, exit_code=1)
    assert failure["msg"] == "output failed" and counts["readings_delivered"] == 0


def appending(name):
    return os.open(name, os.O_WRONLY | os.O_CREAT | os.O_APPEND)


def append_a_reading(name):
    """Starts the server on this file, delivers one reading, and returns what the file gained."""
    with open(name, "rb") as file:
        before = file.read()
        with gateway(appending(name)):
            sensor = Sensor()
            assert sensor.ack_of(1) == 1
        file.seek(0)
        after = file.read()
    assert after.startswith(before)
    return after[len(before):], sensor


def a_restart_ends_the_line_that_a_full_disk_cut_short():
    with gateway(appending("limited")) as server:
        resource.prlimit(server.pid, resource.RLIMIT_FSIZE, (4096, 4096))
        sensor = Sensor()
        assert sensor.ack_of(1) == 1
        sensor.send(2, LARGEST)
        last_log(server, exit_code=1)
    assert os.path.getsize("limited") == 4096

    with open("cut", "wb") as file:
        file.write(b'{"time":"2027-01-07T14:57')

    for name in ["limited", "cut"]:
        added, sensor = append_a_reading(name)
        assert added.startswith(b"\n"), added[:40]
        assert_lines(added[1:], sensor, 1, 1)
        assert_lines(*append_a_reading(name), 1, 1)

    open("empty", "wb").close()
    assert_lines(*append_a_reading("empty"), 1, 1)


def a_file_that_may_not_be_read_is_only_appended_to():
    with open("unreadable", "w+b", buffering=0) as file:
        file.write(b"{")
        output = appending("unreadable")
        os.chmod("unreadable", 0o200)
        with gateway(output) as server:
            sensor = Sensor()
            assert sensor.ack_of(1) == 1
            server.terminate()
            assert [line["msg"] for line in last_log(server, exit_code=0)] == ["counts"]
        assert_lines(file.read(), sensor, 1, 1)


def tcp_connection():
    with socket.create_server(("127.0.0.1", 0)) as listener:
        writer = socket.create_connection(listener.getsockname())
        return listener.accept()[0], writer


def assert_reading_ends_the_server(server, sensor, number):
    sensor.send(number, LARGEST)
    failure, counts = last_log(server, exit_code=1)
    assert not select.select([sensor.sock], [], [], 0)[0]
    assert failure["msg"] == "output failed" and counts["readings_delivered"] == number - 1


def a_tcp_reader_gets_its_lines_until_it_closes():
    for last in [1, 3]:
        reader, writer = tcp_connection()
        with gateway(writer.detach()) as server:
            sensor = Sensor()
            for number in range(1, last + 1):
                if number == 2:
                    reader.shutdown(socket.SHUT_WR)
                assert sensor.ack_of(number) == number
                assert_lines(drain(reader.fileno()), sensor, number, number)
            reader.close()
            time.sleep(1)
            assert_reading_ends_the_server(server, sensor, last + 1)


def outputs():
    """Yields each kind with a reader, which may have sent something or shut its sending side."""
    yield "a pipe", *os.pipe()
    reader, writer = pty.openpty()
    tty.setraw(writer)
    yield "a terminal", reader, writer
    for connect in [socket.socketpair, tcp_connection]:
        for greeting, is_shut in itertools.product([b"", b"hello"], [False, True]):
            reader, writer = connect()
            reader.sendall(greeting)
            if is_shut:
                reader.shutdown(socket.SHUT_WR)
            yield (connect.__name__, greeting, is_shut), reader.detach(), writer.detach()


def no_reading_is_acked_once_its_reader_has_gone():
    # A system confirms a connection's first few lines at once, and later ones after a delay.
    for last, reads_the_last in [(0, True), (1, True), (1, False), (25, True)]:
        for kind, reader, writer in outputs():
            with gateway(writer) as server, open(reader, "rb") as lines:
                sensor = Sensor()
                try:
                    for number in range(1, last + 1):
                        assert sensor.deliver(number)
                        if number < last or reads_the_last:
                            assert_lines(lines.readline(), sensor, number, number)
                    lines.close()
                    assert_reading_ends_the_server(server, sensor, last + 1)
                except Exception as error:
                    raise AssertionError(f"{kind}, closed after {last} lines") from error


def a_full_tcp_reader_that_has_stopped_sending_holds_nobody_up():
    for resumes in [True, False]:
        reader, writer = tcp_connection()
        reader.shutdown(socket.SHUT_WR)
        with gateway(writer.detach()) as server:
            sensor = Sensor()
            last = 0
            while sensor.deliver(last + 1, patience=1):
                last += 1
            assert Sensor().ack_of(1) == 0
            if resumes:
                assert_lines(drain(reader.fileno()), sensor, 1, last + 1)
                last += 1
            server.terminate()
            server.wait(5)
            assert last_log(server, exit_code=0 if resumes else 1)[-1]["readings_delivered"] == last


def a_line_shows_its_sender_and_time(listen, sensor_host, shown):
    reader, writer = os.pipe()
    with gateway(writer, listen):
        sensor = Sensor(sensor_host)
        assert sensor.ack_of(1, b"21.5") == 1
        line = json.loads(os.read(reader, 4096))
    arrived = datetime.datetime.strptime(line.pop("time"), "%Y-%m-%dT%H:%M:%S.%f%z")
    assert abs(arrived.timestamp() - time.time()) < 10
    sender = f"{shown}:{sensor.port}"
    assert line == {"from": sender, "session": sensor.id.hex(), "number": 1, "data": "32312e35"}


def skip(reason):
    with open(os.environ["SKIP_FILE"], "w") as file:
        file.write(reason)


def main():
    if sys.platform != "linux":
        return skip("it needs Linux's pipes, terminals and /proc")
    a_pipe_fills_resumes_and_closes()
    sigterm_works_while_a_pipe_is_full()
    a_file_always_has_room()
    a_full_disk_ends_the_server()
    a_restart_ends_the_line_that_a_full_disk_cut_short()
    a_file_that_may_not_be_read_is_only_appended_to()
    a_tcp_reader_gets_its_lines_until_it_closes()
    no_reading_is_acked_once_its_reader_has_gone()
    a_full_tcp_reader_that_has_stopped_sending_holds_nobody_up()
    a_line_shows_its_sender_and_time("127.0.0.1", "127.0.0.1", "127.0.0.1")

    try:
        socket.socket(socket.AF_INET6, socket.SOCK_DGRAM).connect(("::1", PORT))
    except OSError:
        return skip("the rest of it needs IPv6")

    a_line_shows_its_sender_and_time("[::1]", "::1", "[::1]")
    a_line_shows_its_sender_and_time("[::ffff:127.0.0.1]", "127.0.0.1", "127.0.0.1")


main()
