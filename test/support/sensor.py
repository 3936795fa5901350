"""A sensor's side of the protocol. It shares no code with the server's."""
import socket

from .server import PORT

FIRST_HELLO, COOKIE, SECOND_HELLO, WELCOME, READING, ACK, GOODBYE = range(1, 8)


def packet(kind, body=bytes(16)):
    return b"SG\x01" + bytes([kind]) + body


def body_of(reply, kind):
    """Checks that a reply is of this kind, and returns what follows its header."""
    assert reply[:4] == packet(kind, b"") and len(reply) == (28 if kind == ACK else 20), reply
    return reply[4:]


class Sensor:
    """Once it has been welcomed, `session` is its id and `echo` the second hello that it sent."""

    def __init__(self, address="127.0.0.1", port=0):
        is_ipv6 = ":" in address
        self.sock = socket.socket(socket.AF_INET6 if is_ipv6 else socket.AF_INET, socket.SOCK_DGRAM)
        self.sock.bind((address, port))
        self.sock.connect(("::1" if is_ipv6 else "127.0.0.1", PORT))
        self.sock.settimeout(10)
        self.port = self.sock.getsockname()[1]

    def __enter__(self):
        return self

    def __exit__(self, *_):
        self.sock.close()

    def send(self, datagram):
        self.sock.send(datagram)

    def receive(self, kind):
        """Waits for a reply, which has to be of this kind, and returns its body."""
        return body_of(self.sock.recv(100), kind)

    def reply_to(self, datagram):
        """Returns the reply, or None if the server sends none.

        Replies come in order, so the cookie for a first hello that's sent next marks their end.
        """
        self.send(datagram)
        self.send(packet(FIRST_HELLO))
        reply = self.sock.recv(100)
        if reply.startswith(packet(COOKIE, b"")):
            return None
        self.receive(COOKIE)
        return reply

    def fetch_echo(self):
        """Sends a first hello, and returns the second hello that echoes its cookie."""
        self.send(packet(FIRST_HELLO))
        return packet(SECOND_HELLO, self.receive(COOKIE))

    def shake_hands(self):
        """Returns the id of the session, to which it has to be welcomed."""
        self.echo = self.fetch_echo()
        self.send(self.echo)
        self.session = self.receive(WELCOME)
        return self.session

    def is_turned_away(self):
        return self.reply_to(self.fetch_echo()) is None

    def reading(self, number, data):
        return packet(READING, self.session + number.to_bytes(8, "big") + data)

    def number_in(self, ack_body):
        assert ack_body[:16] == self.session
        return int.from_bytes(ack_body[16:], "big")

    def ack_of(self, number, data):
        """Sends a reading once, and returns the number in its ack."""
        self.send(self.reading(number, data))
        return self.number_in(self.receive(ACK))

    def check_in(self):
        """Returns the number in its ack, or None if it gets no reply."""
        reply = self.reply_to(self.reading(0, b""))
        return None if reply is None else self.number_in(body_of(reply, ACK))

    def say_goodbye(self):
        assert self.reply_to(packet(GOODBYE, self.session)) is None, "a goodbye gets no reply"


def welcomed_sensor(address="127.0.0.1"):
    sensor = Sensor(address)
    sensor.shake_hands()
    return sensor
