#!/usr/bin/env python3
# Sixty reviewers send the largest reports together, to a server that's short of memory.
import time
from concurrent.futures import ThreadPoolExecutor

from crowd import pause_in_reports
from relay import (
    EDITOR_SECRET, ONE_LINE, PROSE, TALL, Client, new_reviewer, running, store_bulk,
    store_ordinary_papers, timed,
)


def status(client):
    [line] = client.read_lines(client.ask("PAPERS"))
    return line.split()[2]


def sixty_report_together(data, stored_papers, report):
    with running(data):
        secrets = [new_reviewer(f"r{i}", [f"p{i}"]) for i in range(60)]
        store_ordinary_papers(stored_papers)
        clients = pause_in_reports([(secret, f"p{i}") for i, secret in enumerate(secrets)], report)
        for client in clients:
            client.send(".")
            time.sleep(0.05)

        statuses = []
        for client in clients:
            reply = client.reply()
            assert reply in ["OK 1\n", "ERR try_later\n"], reply
            statuses.append("committed" if reply == "OK 1\n" else "pending")
            assert status(client) == statuses[-1]
            assert [m[4] for m in client.messages] == ([report] if reply == "OK 1\n" else [])

    with running(data):
        assert [status(Client("REVIEWER", secret)) for secret in secrets] == statuses
    return statuses.count("committed")


def reports_and_letters_arrive_at_once():
    def write(i):
        command = f"REPORT p{i}" if i % 2 else f"DECIDE p{i} 0 accept"
        return clients[i].tell(f"{command}\n{TALL}\n.")

    with running("at-once"):
        secrets = [new_reviewer(f"r{i}", [f"p{i}"]) for i in range(64)]
        store_bulk(66)
        clients = [
            Client("REVIEWER", secret) if i % 2 else Client("EDITOR", EDITOR_SECRET)
            for i, secret in enumerate(secrets)
        ]
        with ThreadPoolExecutor(64) as pool:
            replies = list(pool.map(write, range(64)))
        assert "OK 1\n" in replies and set(replies) <= {"OK 1\n", "ERR try_later\n"}, replies
        for i, reply in enumerate(replies):
            assert clients[0].ask(f"FOLLOW p{i} 0") == ("1" if reply == "OK 1\n" else "0")


timed(reports_and_letters_arrive_at_once)
assert timed(sixty_report_together, "half-full", 2000, PROSE) == 60
assert timed(sixty_report_together, "nearly-full", 3400, PROSE) > 0
timed(sixty_report_together, "full", 20_000, ONE_LINE)
