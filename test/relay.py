# What the scripts share. The test runner starts each in an empty folder, and sets PROGRAM and PORT.
import os
import secrets
import socket
import subprocess
import time

PORT = int(os.environ["PORT"])
EDITOR_SECRET = secrets.token_hex(16)
OTHER_EDITOR_SECRET = secrets.token_hex(16)
EDITORS = f"eve:{EDITOR_SECRET},ed:{OTHER_EDITOR_SECRET}"
LONGEST_COMMENT = "x" * (16 << 10)


def start(data="data", **settings):
    server = subprocess.Popen(
        [os.environ["PROGRAM"], "--listen", f"127.0.0.1:{PORT}", "--data", data],
        env={**os.environ, "EDITORS": EDITORS, **settings},
        stdout=subprocess.PIPE,
    )
    assert server.stdout.readline().startswith(b"listening"), "the server didn't start"
    return server


class Client:
    def __init__(self, role=None, secret=None):
        self.secret = secret
        self.socket = socket.create_connection(("127.0.0.1", PORT), timeout=60)
        self.input = self.socket.makefile(encoding="utf-8", newline="\n")
        self.messages = []  # Each is (paper, number, author, kind, text).
        if role:
            self.ask(f"{role} {secret}")

    def send(self, request):
        self.socket.sendall(f"{request}\n".encode())

    def read_lines(self, count):
        return [self.input.readline()[2:-1] for _ in range(int(count))]

    def read(self):
        """Returns the next line, or keeps it and returns None if it starts a message."""
        line = self.input.readline()
        if not line.startswith("MESSAGE "):
            return line
        _, paper, number, author, kind, count = line.split()
        self.messages.append((paper, int(number), author, kind, "\n".join(self.read_lines(count))))

    def reply(self):
        while (line := self.read()) is None:
            pass
        return line

    def ask(self, request):
        self.send(request)
        reply = self.reply()
        assert reply.startswith("OK"), f"{request[:40]!r} got {reply!r}"
        return reply[2:].strip()

    def is_closed(self):
        try:
            return self.input.readline() == ""
        except ConnectionResetError:
            return True

    def await_messages(self, count):
        while len(self.messages) < count:
            assert self.read() is None
        return self.messages


def join(editor, name, papers):
    secret = editor.ask(f"ENROLL {name}")
    for paper in papers:
        editor.ask(f"ASSIGN {paper} {name}")
    return Client("REVIEWER", secret)


def timed(check, *arguments):
    began = time.monotonic()
    result = check(*arguments)
    print(f"{check.__name__}: {time.monotonic() - began:.1f} s")
    return result
