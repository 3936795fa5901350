"""What a script may need of the machine that it runs on."""
import os
import socket
import sys


def skip(reason):
    """Ends the script, and tells `stet test` why it couldn't go on."""
    with open(os.environ["SKIP_FILE"], "w") as file:
        file.write(reason)
    sys.exit(0)


def need_linux():
    if sys.platform != "linux":
        skip("it needs Linux's loopback addresses, pipes, terminals and /proc")


def need_ipv6():
    try:
        with socket.socket(socket.AF_INET6, socket.SOCK_DGRAM) as sock:
            sock.bind(("::1", 0))
    except OSError:
        skip("the rest of it needs IPv6")
