#!/usr/bin/env python3
# A secret has 8 connections, and reviewers can't take those kept for editors (rules 8 and 12).
import threading
import time
from concurrent.futures import ThreadPoolExecutor

from relay import EDITOR_SECRET, Client, new_reviewer, on_new_server, running, timed


def is_refused(secret, reply):
    client = Client()
    refused = client.tell(f"REVIEWER {secret}") == reply and client.is_closed()
    client.close()
    return refused


def one_secret_leaves_room_for_others():
    ann, bob = new_reviewer("ann", []), new_reviewer("bob", [])
    together = threading.Barrier(200)

    def sign_in(_):
        together.wait()
        client = Client()
        try:
            client.send(f"REVIEWER {ann}")
            return client, client.reply()
        except ConnectionError:  # The listener resets some of a flood that it has no room for.
            return client, None

    with ThreadPoolExecutor(200) as pool:
        attempts = list(pool.map(sign_in, range(200)))
    admitted = [client for client, reply in attempts if reply == "OK ann\n"]
    assert len(admitted) == 8, f"{len(admitted)} got in"
    Client("REVIEWER", bob)
    Client("EDITOR", EDITOR_SECRET)
    assert all(client.ask("PAPERS") == "0" for client in admitted)
    for client, reply in attempts:
        if reply not in ["OK ann\n", None]:
            assert reply in ["ERR quota\n", "BYE busy\n"] and client.is_closed(), reply


def sixty_reviewers_leave_room_for_four_editors():
    r1, *_, r8 = panel = [new_reviewer(f"r{i}", []) for i in range(1, 9)]
    clients = [Client("REVIEWER", panel[i // 8]) for i in range(60)]
    assert is_refused(r8, "BYE busy\n")
    assert is_refused(r1, "ERR quota\n")
    assert is_refused("wrong", "ERR denied\n")

    editors = [Client("EDITOR", EDITOR_SECRET) for _ in range(4)]
    editors[0].ask("RESET r1")
    for client in clients[:8]:
        assert client.reply() == "ERR denied\n" and client.is_closed()
        client.close()
    assert Client().tell(f"REVIEWER {r8}") == "OK r8\n"
    assert all(client.ask("PAPERS") == "0" for client in clients[8:] + editors)


def reviewers_get_all_but_four(connections):
    """However many try at once, and again once those have left."""

    def sign_in(secret):
        client = Client()
        try:
            reply = client.tell(f"REVIEWER {secret}")
        except ConnectionError:  # The listener resets some of a flood that it has no room for.
            reply = "BYE busy\n"
        if reply.startswith("OK"):
            return client
        assert reply == "BYE busy\n", reply
        client.close()

    share = connections - 4
    secrets = [new_reviewer(f"r{i}", []) for i in range(connections // 8 + 2)] * 8
    for _ in range(2):
        with ThreadPoolExecutor(3) as pool:
            admitted = [client for client in pool.map(sign_in, secrets) if client]
        assert len(admitted) == share, f"{len(admitted)} got in"
        time.sleep(1)  # Those who were refused have to finish closing.
        for client in admitted + [Client("EDITOR", EDITOR_SECRET) for _ in range(connections - share)]:
            with client:
                assert client.ask("PAPERS") == "0"
        time.sleep(1)


def editors_use_any_connection():
    editors = [Client("EDITOR", EDITOR_SECRET) for _ in range(64)]
    assert all(editor.ask("PAPERS") == "0" for editor in editors)


for connections in [8, 9, 64, 128]:
    with running(f"crowd{connections}", memory=f"{2 * connections}M"):
        timed(reviewers_get_all_but_four, connections)
on_new_server(editors_use_any_connection)
on_new_server(sixty_reviewers_leave_room_for_four_editors)
on_new_server(one_secret_leaves_room_for_others)
