#!/usr/bin/env python3
"""Delivers readings through the built server to real outputs, which fill up, resume and close."""
import contextlib
import ctypes
import datetime
import fcntl
import itertools
import json
import os
import pty
import resource
import select
import socket
import subprocess
import sys
import termios
import time
import tty

PORT = int(os.environ["PORT"])
LARGEST = b"\xff" * 1024


class Sensor:
    def __init__(self, host="127.0.0.1"):
        family = socket.AF_INET6 if ":" in host else socket.AF_INET
        self.sock = socket.socket(family, socket.SOCK_DGRAM)
        self.sock.connect((host, PORT))
        self.sock.settimeout(10)
        self.port = self.sock.getsockname()[1]
        self.sock.send(b"SG\x01\x01" + bytes(16))
        self.sock.send(b"SG\x01\x03" + self.sock.recv(100)[4:])
        self.id = self.sock.recv(100)[4:]

    def send(self, number, data):
        self.sock.send(b"SG\x01\x05" + self.id + number.to_bytes(8, "big") + data)

    def ack_of(self, number, data=LARGEST):
        self.send(number, data)
        ack = self.sock.recv(100)
        assert len(ack) == 28 and ack[:20] == b"SG\x01\x06" + self.id
        return int.from_bytes(ack[20:], "big")

    def deliver(self, number, patience=10):
        """Sends a reading until an ack covers it. Returns whether one did in that many seconds."""
        deadline = time.monotonic() + patience
        while self.ack_of(number) != number:
            if time.monotonic() > deadline:
                return False
            time.sleep(0.005)
        return True

    def fill_output(self, first=1):
        """Sends readings until one isn't delivered, and returns the last that was."""
        number = first
        while (ack := self.ack_of(number)) == number:
            number += 1
        assert ack == number - 1
        return ack


def obey_permissions():
    """Drops root's rights to override permissions. For other users, this fails and needn't work."""
    capbset_drop, dac_override, dac_read_search, sys_admin = 24, 1, 2, 21
    for right in [dac_override, dac_read_search, sys_admin]:
        ctypes.CDLL(None).prctl(capbset_drop, ctypes.c_ulong(right))


@contextlib.contextmanager
def gateway(output, host="127.0.0.1"):
    """Runs the server, which takes over the descriptor `output`."""
    command = [os.environ["PROGRAM"], "--listen", f"{host}:{PORT}", "--report-every", "1h"]
    server = subprocess.Popen(command, stdout=output, stderr=subprocess.PIPE,
                              preexec_fn=obey_permissions)
    os.close(output)
    try:
        assert json.loads(server.stderr.readline())["msg"] == "listening"
        yield server
    finally:
        server.kill()
        server.wait()


def last_log(server, exit_code):
    _, log = server.communicate(timeout=10)
    assert server.returncode == exit_code, (server.returncode, log)
    return [json.loads(line) for line in log.splitlines()]


def drain(reader):
    output = b""
    while select.select([reader], [], [], 0.5)[0]:
        output += os.read(reader, 1 << 16)
    return output


def assert_lines(output, sensor, first, last):
    *lines, rest = output.split(b"\n")
    found = [(line["session"], line["number"], line["data"]) for line in map(json.loads, lines)]
    assert rest == b""
    assert found == [(sensor.id.hex(), number, LARGEST.hex()) for number in range(first, last + 1)]


def resident_kb(server):
    with open(f"/proc/{server.pid}/status") as status:
        return next(int(line.split()[1]) for line in status if line.startswith("VmRSS:"))


def a_pipe_fills_resumes_and_closes():
    reader, writer = os.pipe()
    with gateway(writer) as server:
        sensor = Sensor()
        last = sensor.fill_output()
        before, started = resident_kb(server), time.monotonic()
        for _ in range(10_000):
            assert sensor.ack_of(last + 1) == last
        seconds, growth = time.monotonic() - started, resident_kb(server) - before
        print(f"10,000 deferred readings: {seconds:.2f} s, and memory grew by {growth} KB")
        assert seconds < 5 and growth < 512
        assert len(Sensor().id) == 16

        assert_lines(drain(reader), sensor, 1, last)
        assert sensor.ack_of(last + 1) == last + 1
        assert_lines(drain(reader), sensor, last + 1, last + 1)

        os.close(reader)
        sensor.send(last + 2, LARGEST)
        failure, counts = last_log(server, exit_code=1)
        assert not select.select([sensor.sock], [], [], 0)[0]
    assert failure["msg"] == "output failed"
    assert (counts["readings_delivered"], counts["readings_deferred"]) == (last + 1, 10_001), counts


def sigterm_works_while_a_pipe_is_full():
    reader, writer = os.pipe()
    with gateway(writer) as server:
        sensor = Sensor()
        last = sensor.fill_output()
        server.terminate()
        [counts] = last_log(server, exit_code=0)
    assert counts["readings_delivered"] == last
    assert_lines(os.fdopen(reader, "rb").read(), sensor, 1, last)


def a_file_always_has_room():
    with gateway(os.open("readings", os.O_WRONLY | os.O_CREAT)) as server:
        sensor = Sensor()
        for first in range(1, 20_000, 20):  # Each is sent without waiting for the last one's ack.
            for number in range(first, first + 20):
                sensor.send(number, LARGEST)
            for number in range(first, first + 20):
                assert int.from_bytes(sensor.sock.recv(100)[20:], "big") == number
        with open("readings", "rb") as file:
            assert_lines(file.read(), sensor, 1, 20_000)


def a_full_disk_ends_the_server():
    with gateway(os.open("/dev/full", os.O_WRONLY)) as server:
        Sensor().send(1, b"a")
        failure, counts = last_log(server, exit_code=1)
    assert failure["msg"] == "output failed" and counts["readings_delivered"] == 0


def appending(name):
    return os.open(name, os.O_WRONLY | os.O_CREAT | os.O_APPEND)


def append_a_reading(name):
    """Starts the server on this file, delivers one reading, and returns what the file gained."""
    with open(name, "rb") as file:
        before = file.read()
        with gateway(appending(name)):
            sensor = Sensor()
            assert sensor.ack_of(1) == 1
        file.seek(0)
        after = file.read()
    assert after.startswith(before)
    return after[len(before):], sensor


def a_restart_ends_the_line_that_a_full_disk_cut_short():
    with gateway(appending("limited")) as server:
        resource.prlimit(server.pid, resource.RLIMIT_FSIZE, (4096, 4096))
        sensor = Sensor()
        assert sensor.ack_of(1) == 1
        sensor.send(2, LARGEST)
        last_log(server, exit_code=1)
    assert os.path.getsize("limited") == 4096

    with open("cut", "wb") as file:
        file.write(b'{"time":"2027-01-07T14:57')

    for name in ["limited", "cut"]:
        added, sensor = append_a_reading(name)
        assert added.startswith(b"\n"), added[:40]
        assert_lines(added[1:], sensor, 1, 1)
        assert_lines(*append_a_reading(name), 1, 1)

    open("empty", "wb").close()
    assert_lines(*append_a_reading("empty"), 1, 1)


def a_file_that_may_not_be_read_is_only_appended_to():
    with open("unreadable", "w+b", buffering=0) as file:
        file.write(b"{")
        output = appending("unreadable")
        os.chmod("unreadable", 0o200)
        with gateway(output) as server:
            sensor = Sensor()
            assert sensor.ack_of(1) == 1
            server.terminate()
            assert [line["msg"] for line in last_log(server, exit_code=0)] == ["counts"]
        assert_lines(file.read(), sensor, 1, 1)


def tcp_connection():
    with socket.create_server(("127.0.0.1", 0)) as listener:
        writer = socket.create_connection(listener.getsockname())
        return listener.accept()[0], writer


def assert_reading_ends_the_server(server, sensor, number):
    sensor.send(number, LARGEST)
    failure, counts = last_log(server, exit_code=1)
    assert not select.select([sensor.sock], [], [], 0)[0]
    assert failure["msg"] == "output failed" and counts["readings_delivered"] == number - 1


def a_tcp_reader_gets_its_lines_until_it_closes():
    for last in [1, 3]:
        reader, writer = tcp_connection()
        with gateway(writer.detach()) as server:
            sensor = Sensor()
            for number in range(1, last + 1):
                if number == 2:
                    reader.shutdown(socket.SHUT_WR)
                assert sensor.ack_of(number) == number
                assert_lines(drain(reader.fileno()), sensor, number, number)
            reader.close()
            time.sleep(1)
            assert_reading_ends_the_server(server, sensor, last + 1)


def outputs():
    """Yields each kind with a reader, which may have sent something or shut its sending side."""
    yield "a pipe", *os.pipe()
    reader, writer = pty.openpty()
    tty.setraw(writer)
    yield "a terminal", reader, writer
    for connect in [socket.socketpair, tcp_connection]:
        for greeting, is_shut in itertools.product([b"", b"hello"], [False, True]):
            reader, writer = connect()
            reader.sendall(greeting)
            if is_shut:
                reader.shutdown(socket.SHUT_WR)
            yield (connect.__name__, greeting, is_shut), reader.detach(), writer.detach()


def no_reading_is_acked_once_its_reader_has_gone():
    # A system confirms a connection's first few lines at once, and later ones after a delay.
    for last, reads_the_last in [(0, True), (1, True), (1, False), (25, True)]:
        for kind, reader, writer in outputs():
            with gateway(writer) as server, open(reader, "rb") as lines:
                sensor = Sensor()
                try:
                    for number in range(1, last + 1):
                        assert sensor.deliver(number)
                        if number < last or reads_the_last:
                            assert_lines(lines.readline(), sensor, number, number)
                    lines.close()
                    assert_reading_ends_the_server(server, sensor, last + 1)
                except Exception as error:
                    raise AssertionError(f"{kind}, closed after {last} lines") from error


def a_full_tcp_reader_that_has_stopped_sending_holds_nobody_up():
    for resumes in [True, False]:
        reader, writer = tcp_connection()
        reader.shutdown(socket.SHUT_WR)
        with gateway(writer.detach()) as server:
            sensor = Sensor()
            last = 0
            while sensor.deliver(last + 1, patience=1):
                last += 1
            assert Sensor().ack_of(1) == 0
            if resumes:
                assert_lines(drain(reader.fileno()), sensor, 1, last + 1)
                last += 1
            server.terminate()
            server.wait(5)
            assert last_log(server, exit_code=0 if resumes else 1)[-1]["readings_delivered"] == last


def terminals():
    """Yields terminals with less and less room, since one may happen to fill between two lines."""
    for spaces in range(0, 4000, 250):
        reader, writer = pty.openpty()
        tty.setraw(writer)
        os.write(writer, b" " * spaces)
        yield reader, os.dup(writer)
    raise AssertionError("no terminal took just part of a line")


def fill_terminal(sensor):
    """Returns the number of the last reading that was delivered."""
    last = sensor.fill_output()
    while True:
        time.sleep(0.5)  # The system may still be moving what was written to a second buffer.
        if (ack := sensor.ack_of(last + 1)) == last:
            return last
        last = sensor.fill_output(ack + 1)


def a_terminal_that_takes_part_of_a_line_gets_the_rest():
    for reader, writer in terminals():
        with gateway(writer) as server:
            sensor = Sensor()
            last = fill_terminal(sensor)
            assert Sensor().ack_of(1) == 0

            output = drain(reader)
            written = sensor.ack_of(0, b"")
            assert_lines(output, sensor, 1, written)
            assert sensor.ack_of(written + 1) == written + 1
            assert_lines(drain(reader), sensor, written + 1, written + 1)
            server.terminate()
            [counts] = last_log(server, exit_code=0)
        assert counts["readings_delivered"] == written + 1
        if written == last + 1:
            return


def sigterm_works_while_a_line_is_stuck():
    for reader, writer in terminals():
        with gateway(writer) as server:
            last = fill_terminal(Sensor())
            server.terminate()
            server.wait(5)
            output = drain(reader)
            was_stuck = not output.endswith(b"\n")
            log = last_log(server, exit_code=1 if was_stuck else 0)
        assert log[-1]["readings_delivered"] == last == output.count(b"\n")
        if was_stuck:
            assert [line["msg"] for line in log] == ["output failed", "counts"]
            return


def go_through_dev_tty():
    """Makes the output or the log the controlling terminal, and opens it again as /dev/tty."""
    stream = 1 if os.isatty(1) else 2
    os.setsid()
    fcntl.ioctl(stream, termios.TIOCSCTTY, 0)
    os.dup2(os.open("/dev/tty", os.O_WRONLY), stream)


@contextlib.contextmanager
def gateway_unless_refused(output, log, prepare=obey_permissions):
    """Runs the server, and yields it once it either answers or has ended."""
    command = [os.environ["PROGRAM"], "--listen", f"127.0.0.1:{PORT}", "--report-every", "1s"]
    server = subprocess.Popen(command, stdout=output, stderr=log, preexec_fn=prepare)
    try:
        while server.poll() is None:
            with contextlib.suppress(ConnectionRefusedError):
                Sensor()
                break
            time.sleep(0.01)
        yield server
    finally:
        server.kill()
        server.wait()


def assert_it_answers_and_stops(server):
    Sensor()
    server.terminate()
    server.wait(2)


def a_terminal_that_may_not_be_opened_is_refused_or_works():
    reader, writer = pty.openpty()
    os.fchmod(writer, 0)
    with gateway_unless_refused(writer, subprocess.PIPE) as server:
        if server.returncode is None:
            fill_terminal(Sensor())
            assert_it_answers_and_stops(server)
        else:
            assert server.returncode == 1 and b"a file or a pipe" in server.stderr.read()


def guarded_streams():
    """Yields pipes and terminals that nobody reads, and whether the server may refuse each."""
    for mode in [0, 0o400, 0o200, 0o620]:
        reader, writer = pty.openpty()
        os.fchmod(writer, mode)
        yield f"a terminal with mode {mode:o}", reader, writer, not mode & 0o200
    reader, writer = pty.openpty()
    fcntl.ioctl(writer, termios.TIOCEXCL)
    yield "an exclusive terminal", reader, writer, True
    yield "/dev/tty", *pty.openpty(), True
    reader, writer = os.pipe()
    os.fchmod(writer, 0)
    yield "a pipe with mode 0", reader, writer, False


def leave_room_for_a_few_reports(reader, writer):
    os.set_blocking(writer, False)
    for _ in range(3):
        with contextlib.suppress(BlockingIOError):
            while True:
                os.write(writer, b" " * 100)
        time.sleep(0.1)
    os.set_blocking(writer, True)
    os.read(reader, 4096)


def no_stream_that_is_accepted_can_stop_the_server():
    stuck = []
    for role in ["output", "log"]:
        for kind, reader, writer, may_refuse in guarded_streams():
            if role == "log" and not os.isatty(writer):
                continue  # README.md allows for a log's pipe that nobody reads.
            streams = [writer, subprocess.PIPE] if role == "output" else [subprocess.PIPE, writer]
            prepare = go_through_dev_tty if kind == "/dev/tty" else obey_permissions
            with gateway_unless_refused(*streams, prepare) as server:
                if server.returncode is not None:
                    message = server.stderr.read() if role == "output" else drain(reader)
                    assert may_refuse and server.returncode == 1, (kind, role, message)
                    assert b"a file or a pipe" in message, (kind, role, message)
                    continue
                try:
                    if role == "output":
                        fill_terminal(Sensor())
                    else:
                        leave_room_for_a_few_reports(reader, writer)
                        for _ in range(5):  # Each of these rejections adds a line to a report.
                            sensor = Sensor()
                            for kind_of_packet in b"\x00\x03\x07":
                                sensor.sock.send(bytes([*b"SG\x01", kind_of_packet]) + bytes(16))
                            time.sleep(1)
                    assert_it_answers_and_stops(server)
                except (TimeoutError, subprocess.TimeoutExpired):
                    stuck.append(f"{kind} as the {role}")
    assert not stuck, stuck


def a_line_shows_its_sender_and_time(listen, sensor_host, shown):
    reader, writer = os.pipe()
    with gateway(writer, listen):
        sensor = Sensor(sensor_host)
        assert sensor.ack_of(1, b"21.5") == 1
        line = json.loads(os.read(reader, 4096))
    arrived = datetime.datetime.strptime(line.pop("time"), "%Y-%m-%dT%H:%M:%S.%f%z")
    assert abs(arrived.timestamp() - time.time()) < 10
    sender = f"{shown}:{sensor.port}"
    assert line == {"from": sender, "session": sensor.id.hex(), "number": 1, "data": "32312e35"}


def skip(reason):
    with open(os.environ["SKIP_FILE"], "w") as file:
        file.write(reason)


def main():
    if sys.platform != "linux":
        return skip("it needs Linux's pipes, terminals and /proc")
    a_pipe_fills_resumes_and_closes()
    sigterm_works_while_a_pipe_is_full()
    a_file_always_has_room()
    a_full_disk_ends_the_server()
    a_restart_ends_the_line_that_a_full_disk_cut_short()
    a_file_that_may_not_be_read_is_only_appended_to()
    a_tcp_reader_gets_its_lines_until_it_closes()
    no_reading_is_acked_once_its_reader_has_gone()
    a_full_tcp_reader_that_has_stopped_sending_holds_nobody_up()
    a_terminal_that_takes_part_of_a_line_gets_the_rest()
    sigterm_works_while_a_line_is_stuck()
    a_terminal_that_may_not_be_opened_is_refused_or_works()
    no_stream_that_is_accepted_can_stop_the_server()
    a_line_shows_its_sender_and_time("127.0.0.1", "127.0.0.1", "127.0.0.1")

    try:
        socket.socket(socket.AF_INET6, socket.SOCK_DGRAM).connect(("::1", PORT))
    except OSError:
        return skip("the rest of it needs IPv6")

    a_line_shows_its_sender_and_time("[::1]", "::1", "[::1]")
    a_line_shows_its_sender_and_time("[::ffff:127.0.0.1]", "127.0.0.1", "127.0.0.1")


main()
