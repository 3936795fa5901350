"""Runs the built server."""
import ctypes
import json
import os
import signal
import subprocess

PORT = int(os.environ["PORT"])


def obey_permissions():
    """Drops root's rights to override permissions. For other users, this fails and needn't work."""
    capbset_drop, dac_override, dac_read_search, sys_admin = 24, 1, 2, 21
    for right in [dac_override, dac_read_search, sys_admin]:
        ctypes.CDLL(None).prctl(capbset_drop, ctypes.c_ulong(right))


class Server:
    """A server's process, which is killed at the end of its `with` block if it's still running."""

    def __init__(self, *flags, host="127.0.0.1", output=subprocess.PIPE, log=subprocess.PIPE,
                 prepare=obey_permissions):
        """Only launches it, so most tests use `start`."""
        command = [os.environ["PROGRAM"], "--listen", f"{host}:{PORT}", *flags]
        self.process = subprocess.Popen(command, stdout=output, stderr=log, preexec_fn=prepare,
                                        bufsize=0)

    @classmethod
    def start(cls, *flags, host="127.0.0.1", output=subprocess.PIPE):
        """Returns a server that's listening. If `output` is a descriptor, it takes that over."""
        server = cls(*flags, host=host, output=output)
        if output != subprocess.PIPE:
            os.close(output)
        try:
            assert json.loads(server.process.stderr.readline())["msg"] == "listening"
        except Exception:
            server.process.kill()
            raise
        return server

    def __enter__(self):
        return self

    def __exit__(self, *_):
        self.process.kill()
        self.process.wait()

    def wait_for_exit(self, code, seconds=10):
        """Sets `log` to the lines after "listening", and `output` if no descriptor was given."""
        self.output, log = self.process.communicate(timeout=seconds)
        assert self.process.returncode == code, (self.process.returncode, log)
        self.log = [json.loads(line) for line in log.splitlines()]

    def stop(self, code=0, seconds=10, by=signal.SIGTERM):
        self.process.send_signal(by)
        self.wait_for_exit(code, seconds)

    def messages(self):
        return [line["msg"] for line in self.log]

    def assert_last_counts(self, **expected):
        counts = self.log[-1]
        assert counts["msg"] == "counts", counts
        assert {name: counts[name] for name in expected} == expected, counts

    def resident_kb(self):
        with open(f"/proc/{self.process.pid}/status") as status:
            return next(int(line.split()[1]) for line in status if line.startswith("VmRSS:"))
