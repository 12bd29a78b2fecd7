#!/usr/bin/env python3
# Commands that race on real sockets take effect in one order, which everyone sees (rules 6, 11, 14).
from concurrent.futures import ThreadPoolExecutor

from relay import EDITOR_SECRET, Client, new_client, on_new_server, on_old_data


def full_panel_sees_one_order():
    def discuss(client):
        client.ask("REPORT crowded\nAccept.\n.")
        for _ in range(4):
            client.ask("COMMENT crowded I agree.")
        return client.await_messages(500)

    clients = [new_client(f"r{i}", ["crowded"]) for i in range(100)]
    with ThreadPoolExecutor(100) as pool:
        seen = list(pool.map(discuss, clients))
    assert all(messages == seen[0] for messages in seen)
    assert [message[1] for message in seen[0]] == list(range(1, 501))
    assert len({message[2] for message in seen[0]}) == 100
    editor = Client("EDITOR", EDITOR_SECRET)
    assert len(editor.read_lines(editor.ask("ROSTER crowded"))) == 100


def decisions_race_reports():
    editor = Client("EDITOR", EDITOR_SECRET)
    papers = [f"raced{i}" for i in range(200)]
    ann, bob = new_client("racer-ann", papers), new_client("racer-bob", papers)
    reported = []
    for i, paper in enumerate(papers):
        ann.ask(f"REPORT {paper}\nAccept.\n.")
        requests = [(bob, f"REPORT {paper}\nReject.\n."), (editor, f"DECIDE {paper} 1 accept\nYes.\n.")]
        for client, request in requests[:: 1 if i % 2 else -1]:
            client.send(request)
        replies = (bob.reply(), editor.reply())
        assert replies in [("OK 2\n", "ERR stale\n"), ("ERR closed\n", "OK 2\n")], replies
        if replies[0] == "OK 2\n":
            reported.append(paper)
    bob.read_lines(bob.ask("PAPERS"))
    assert [message[:2] for message in bob.messages] == [(p, n) for p in reported for n in [1, 2]]


def removals_race_comments():
    editor = Client("EDITOR", EDITOR_SECRET)
    papers = [f"left{i}" for i in range(200)]
    ann, bob = new_client("leaver", papers + ["kept"]), new_client("stayer", papers)
    ann.ask("REPORT kept\nAccept.\n.")
    for i, paper in enumerate(papers):
        for client in [ann, bob]:
            client.ask(f"REPORT {paper}\nAccept.\n.")
        requests = [(ann, f"COMMENT {paper} Wait."), (editor, f"UNASSIGN {paper} leaver")]
        for client, request in requests[:: 1 if i % 2 else -1]:
            client.send(request)
        assert editor.reply() == "OK\n"
        number = bob.ask(f"COMMENT {paper} Gone.")
        assert (ann.reply(), number) in [("OK 3\n", "4"), ("ERR unassigned\n", "3")]
    editor.ask("COMMENT kept Still here?")
    assert len(ann.read_lines(ann.ask("PAPERS"))) == 1
    assert ann.messages[-1] == ("kept", 2, "editor", "comment", "Still here?")
    assert all(message[4] != "Gone." for message in ann.messages)


on_new_server(full_panel_sees_one_order, memory=None)
on_old_data(decisions_race_reports)
on_old_data(removals_race_comments)
