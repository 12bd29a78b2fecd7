#!/usr/bin/env python3
# Clients that stop reading a replay don't get anyone cut off, on a server that's short of memory.
import select
import time

from relay import (
    EDITOR_SECRET, PROSE, TALL, Client, new_reviewer, on_new_server, store_ordinary_papers,
)


def stall(secrets, count, request):
    """Returns that many connections, which have sent the request and read nothing for 4 s."""
    clients = [Client("REVIEWER", secrets[i % len(secrets)]) for i in range(count)]
    hang_ups = select.poll()
    for client in clients:
        client.send(request)
        hang_ups.register(client.socket, select.POLLHUP)
    time.sleep(4)
    assert hang_ups.poll(0) == [], f"{len(hang_ups.poll(0))} slow clients were reset"
    return clients


def p1_is_replayed(role, secret, report):
    with Client(role, secret) as client:
        client.socket.settimeout(10)  # Waiting for a slow client to be dropped takes a minute.
        assert client.ask("FOLLOW p1 0") == "1"
        assert client.await_texts(1) == [report]


def thirty_stall_on_24_reports():
    panel = [new_reviewer(f"r{i}", ["big"], PROSE) for i in range(24)]
    bob = new_reviewer("bob", ["p1"], PROSE)
    store_ordinary_papers()
    stalled = stall(panel, 30, "FOLLOW big 0")
    p1_is_replayed("REVIEWER", bob, PROSE)
    p1_is_replayed("EDITOR", EDITOR_SECRET, PROSE)
    for client in stalled:
        assert client.reply() == "OK 24\n"
        assert client.await_texts(24) == [PROSE] * 24
        assert [message[1] for message in client.messages] == list(range(1, 25))


def one_reviewer_stalls_on_a_tall_report():
    ann, bob = new_reviewer("ann", ["big"], TALL), new_reviewer("bob", ["p1"], TALL)
    store_ordinary_papers()
    stalled = stall([ann], 8, "\n".join(["FOLLOW big 0"] * 20))
    p1_is_replayed("REVIEWER", bob, TALL)
    assert all(client.reply() == "OK 1\n" for client in stalled)


def fifty_nine_stall_on_tall_reports():
    panel = [new_reviewer(f"r{i}", ["big"], TALL) for i in range(8)]
    bob = new_reviewer("bob", ["p1"], TALL)
    store_ordinary_papers(3000)
    stalled = stall(panel, 59, "FOLLOW big 0")
    p1_is_replayed("REVIEWER", bob, TALL)
    assert all(client.reply() == "OK 8\n" for client in stalled)


on_new_server(thirty_stall_on_24_reports)
on_new_server(one_reviewer_stalls_on_a_tall_report)
on_new_server(fifty_nine_stall_on_tall_reports)
