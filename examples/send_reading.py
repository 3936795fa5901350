#!/usr/bin/env python3
"""A sensor that delivers one reading, with retries, and then says goodbye.

usage: send_reading.py IPV4:PORT DATA
"""
import socket
import sys
import time

FIRST_HELLO, COOKIE, SECOND_HELLO, WELCOME, READING, ACK, GOODBYE = (
    b"SG\x01" + bytes([kind]) for kind in range(1, 8)
)


def ask(sensor, packet, wanted):
    """Returns the rest of the first reply that starts as wanted, after three tries at most."""
    for _ in range(3):
        try:
            sensor.send(packet)
            while not (reply := sensor.recv(28)).startswith(wanted):
                pass
            return reply[len(wanted):]
        except OSError:
            time.sleep(0.1)
    raise TimeoutError


def shake_hands(sensor):
    """Returns the session's id."""
    cookie = ask(sensor, FIRST_HELLO + bytes(16), COOKIE)
    return ask(sensor, SECOND_HELLO + cookie, WELCOME)


def ack_of(sensor, session, number, data):
    ack = ask(sensor, READING + session + number.to_bytes(8, "big") + data, ACK + session)
    return int.from_bytes(ack, "big")


def deliver(sensor, data):
    """Tries until an ack covers the reading, and returns its session and its number."""
    session = None
    while True:
        try:
            welcome = shake_hands(sensor)
            last = ack_of(sensor, welcome, 0, b"")  # Check in, to learn where to go on.
            if welcome != session:  # In the same session, a retry has to keep its number.
                session, number = welcome, last + 1
            while ack_of(sensor, session, number, data) < number:
                time.sleep(0.1)  # The output has no room.
            return session, number
        except OSError:  # The session may have expired, so shake hands again.
            time.sleep(1)


def main():
    if len(sys.argv) != 3 or not 1 <= len(data := sys.argv[2].encode()) <= 1024:
        sys.exit("usage: send_reading.py IPV4:PORT DATA, where DATA has 1 to 1,024 bytes")
    host, port = sys.argv[1].split(":")
    sensor = socket.socket(type=socket.SOCK_DGRAM)
    sensor.connect((host, int(port)))
    sensor.settimeout(1)
    session, number = deliver(sensor, data)
    sensor.send(GOODBYE + session)  # A goodbye gets no reply, so it's sent just once.
    print(f"delivered reading {number} of session {session.hex()}")


main()
