# What the scripts share. The test runner starts each in an empty folder, and sets PROGRAM and PORT.
import os
import secrets
import socket
import subprocess
import tarfile
import time
from concurrent.futures import ThreadPoolExecutor
from contextlib import contextmanager, suppress
from pathlib import Path

PORT = int(os.environ["PORT"])
EDITOR_SECRET = secrets.token_hex(16)
OTHER_EDITOR_SECRET = secrets.token_hex(16)
EDITORS = f"eve:{EDITOR_SECRET},ed:{OTHER_EDITOR_SECRET}"
LONGEST_COMMENT = "x" * (16 << 10)

# The largest report, in three shapes.
PROSE = (("x" * 75 + "\n") * 4000)[: 256 << 10]
TALL = "x" + "\n" * ((256 << 10) - 1)
ONE_LINE = "x" * (256 << 10)


@contextmanager
def running(data, memory="128M", **settings):
    """Starts a server on that folder, and kills it afterwards. None sets no limit on memory."""
    limit = {"STET_MEMORY": memory} if memory else {}
    server = subprocess.Popen(
        [os.environ["PROGRAM"], "--listen", f"127.0.0.1:{PORT}", "--data", data],
        env={**os.environ, "EDITORS": EDITORS, **limit, **settings},
        stdout=subprocess.PIPE,
    )
    try:
        assert server.stdout.readline().startswith(b"listening"), "the server didn't start"
        yield server
    finally:
        server.kill()
        server.wait()


def on_new_server(check, memory="128M"):
    with running(check.__name__, memory):
        timed(check)


def on_old_data(check):
    """Runs a check on its own copy of a folder from the last build that had no allowances.

    In it, Ann has a report and 16 MB of comments on p1.
    """
    with tarfile.open(Path(__file__).with_name("data-before-allowances.tar.xz")) as archive:
        archive.extractall(check.__name__)
    with running(f"{check.__name__}/data", DATA_THERE="1"):
        timed(check)


class Client:
    def __init__(self, role=None, secret=None):
        self.secret = secret
        self.socket = socket.create_connection(("127.0.0.1", PORT), timeout=60)
        self.input = self.socket.makefile(encoding="utf-8", newline="\n")
        self.messages = []  # Each is (paper, number, author, kind, text).
        if role:
            self.ask(f"{role} {secret}")

    def __enter__(self):
        return self

    def __exit__(self, kind, *_):
        if kind is None:
            self.quit()
        else:
            self.close()

    def quit(self):
        """Leaves, and waits until the server has ended the session."""
        assert self.tell("QUIT") == "BYE quit\n" and self.is_closed()
        self.close()

    def close(self):
        self.input.close()
        self.socket.close()

    def send(self, request, end="\n"):
        self.socket.sendall(f"{request}{end}".encode())

    def read_lines(self, count):
        return [self.input.readline()[2:-1] for _ in range(int(count))]

    def read(self):
        """Returns the next line, or keeps it and returns None if it starts a message."""
        line = self.input.readline()
        if not line.startswith("MESSAGE "):
            return line
        _, paper, number, author, kind, count = line.split()
        self.messages.append((paper, int(number), author, kind, "\n".join(self.read_lines(count))))

    def reply(self):
        while (line := self.read()) is None:
            pass
        return line

    def tell(self, request):
        self.send(request)
        return self.reply()

    def ask(self, request):
        reply = self.tell(request)
        assert reply.startswith("OK"), f"{request[:40]!r} got {reply!r}"
        return reply[2:].strip()

    def is_closed(self):
        try:
            return self.input.readline() == ""
        except ConnectionResetError:
            return True

    def await_messages(self, count):
        while len(self.messages) < count:
            assert self.read() is None
        return self.messages

    def await_texts(self, count):
        return [message[4] for message in self.await_messages(count)]


def new_reviewer(name, papers, report=None):
    """Returns the secret of a reviewer who has those papers, and any report on each."""
    with Client("EDITOR", EDITOR_SECRET) as editor:
        secret = editor.ask(f"ENROLL {name}")
        for paper in papers:
            editor.ask(f"ASSIGN {paper} {name}")
    for paper in papers if report else []:
        with Client("REVIEWER", secret) as client:
            client.ask(f"REPORT {paper}\n{report}\n.")
    return secret


def new_client(name, papers):
    return Client("REVIEWER", new_reviewer(name, papers))


def new_papers(papers):
    count = len(papers) // 1000
    with ThreadPoolExecutor(count) as pool:
        list(pool.map(lambda i: new_reviewer(f"r{i}", papers[i::count]), range(count)))
    return papers


def follow(client, papers):
    for done in range(0, len(papers), 1000):
        batch = papers[done : done + 1000]
        client.send("\n".join(f"FOLLOW {paper} 0" for paper in batch))
        assert {client.reply() for _ in batch} == {"OK 0\n"}


class Full(Exception):
    pass


def store_ordinary_papers(limit=20_000):
    """Stores that many of README.md's ordinary papers, or as many as fit, and returns how many."""

    def change(role, secret, requests):
        with Client(role, secret) as client:
            client.send("\n".join(requests))
            replies = [client.reply() for _ in requests]
        if refusals := [reply for reply in replies if not reply.startswith("OK")]:
            assert refusals[0] == "ERR try_later\n", refusals
            raise Full
        return [reply[2:].strip() for reply in replies]

    def writing_on(paper):
        return [f"REPORT {paper}\n{PROSE[:5000]}\n."] + [f"COMMENT {paper} {'x' * 500}"] * 2

    def store_share(share):
        names, stored = [f"{prefix}-{share}-{i}" for i in range(3)], 0
        with suppress(Full):
            panel = change("EDITOR", EDITOR_SECRET, [f"ENROLL {name}" for name in names])
            for first in range(share * 5, limit, 24 * 5):
                papers = [f"{prefix}-{i}" for i in range(first, min(first + 5, limit))]
                change("EDITOR", EDITOR_SECRET, [f"ASSIGN {p} {n}" for p in papers for n in names])
                for secret in panel:
                    change("REVIEWER", secret, sum(map(writing_on, papers), []))
                stored += len(papers)
        return stored

    prefix = secrets.token_hex(2)
    with ThreadPoolExecutor(24) as pool:
        return sum(pool.map(store_share, range(24)))


def store_bulk(megabytes=128):
    """A quicker way to use up memory. It stores that much text, or as much as fits."""
    papers = [f"bulk{i}" for i in range(megabytes)]
    new_reviewer("bulk", papers)
    with Client("EDITOR", EDITOR_SECRET) as editor:
        for paper in papers * 64:
            if not (reply := editor.tell(f"COMMENT {paper} {LONGEST_COMMENT}")).startswith("OK"):
                assert reply == "ERR try_later\n"
                return


def timed(check, *arguments):
    began = time.monotonic()
    result = check(*arguments)
    print(f"{check.__name__}: {time.monotonic() - began:.1f} s")
    return result
