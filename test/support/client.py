"""Runs the built server, and talks to it. The runner sets PROGRAM and PORT."""
import os
import secrets
import socket
import subprocess
from concurrent.futures import ThreadPoolExecutor
from dataclasses import dataclass
from functools import cached_property

PORT = int(os.environ["PORT"])
TOKENS = {"leader": secrets.token_hex(16), "booth": secrets.token_hex(16)}
BOOTHS = 20


class Server:
    """Runs until the end of its `with` block. The settings are environment variables."""

    def __init__(self, **settings):
        self.start(settings)

    def __enter__(self):
        return self

    def __exit__(self, *_):
        self.kill()

    def start(self, settings):
        tokens = {f"{role.upper()}_TOKENS": f"{role}:{token}" for role, token in TOKENS.items()}
        command = [os.environ["PROGRAM"], "--listen", f"127.0.0.1:{PORT}"]
        self.process = subprocess.Popen(command, env=os.environ | settings | tokens, stdout=subprocess.PIPE)
        assert self.process.stdout.readline().startswith(b"listening")

    def kill(self):
        self.process.kill()
        self.process.wait()

    def kill_and_restart(self, **settings):
        self.kill()
        self.start(settings)

    def shut_down(self):
        """Returns the exit code."""
        self.process.terminate()
        return self.process.wait(10)


@dataclass
class Tasting:
    presses: list  # Each is a time and a sensation.
    stop: int

    @cached_property
    def press_lines(self):
        return [f"PRESS {at} {sensation}" for at, sensation in self.presses]


class Client:
    def __init__(self, role):
        self.socket = socket.create_connection(("127.0.0.1", PORT), timeout=120)
        self.replies = self.socket.makefile()
        self.do(f"LOGIN {role} {TOKENS[role]}")

    def do(self, *lines):
        """Sends the lines together. Each has to get a one-line `OK`."""
        self.socket.sendall("".join(f"{line}\n" for line in lines).encode())
        replies = [self.replies.readline().rstrip("\n") for _ in lines]
        assert all(reply.startswith("OK") for reply in replies), (lines[0], replies)

    def ask(self, request):
        """Returns the lines of the reply, which may be a refusal."""
        self.socket.sendall(f"{request}\n".encode())
        first = self.replies.readline().rstrip("\n")
        more = int(first.split()[1]) if first.startswith("OK ") else 0
        return [first] + [self.replies.readline().rstrip("\n") for _ in range(more)]

    def read_listing(self, request):
        lines = self.ask(request)
        assert lines[0].startswith("OK "), (request, lines)
        return lines

    def open_session(self, session, sensations, samples, tasters):
        """`samples` has each code's recipe."""
        plan = ",".join(f"{code}={recipe}" for code, recipe in samples.items())
        self.do(f"OPEN {session} {','.join(sensations)} {plan}", f"ENROLL {session} {','.join(tasters)}")

    def taste(self, session, taster, code, tasting):
        self.do(f"START {session} {taster} {code}", *tasting.press_lines, f"STOP {tasting.stop}")


def taste_in_booths(session, servings):
    """Streams from many booths at once. Each serving is a taster, a code and a tasting."""
    def run_booth(number):
        booth = Client("booth")
        for serving in servings[number::BOOTHS]:
            booth.taste(session, *serving)

    with ThreadPoolExecutor(BOOTHS) as pool:
        list(pool.map(run_booth, range(BOOTHS)))
