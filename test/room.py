#!/usr/bin/env python3
# Reviewers can't take the connections that are kept for editors.
from relay import EDITOR_SECRET, Client, new_reviewer, running, timed


def is_refused(secret, reply):
    client = Client()
    refused = client.tell(f"REVIEWER {secret}") == reply and client.is_closed()
    client.close()
    return refused


def sixty_reviewers_leave_room_for_four_editors():
    r1, *_, r8 = panel = [new_reviewer(f"r{i}", []) for i in range(1, 9)]
    clients = [Client("REVIEWER", panel[i // 8]) for i in range(60)]
    assert is_refused(r8, "BYE busy\n")
    assert is_refused(r1, "ERR quota\n")
    assert is_refused("wrong", "ERR denied\n")

    editors = [Client("EDITOR", EDITOR_SECRET) for _ in range(4)]
    editors[0].ask("RESET r1")
    for client in clients[:8]:
        assert client.reply() == "ERR denied\n" and client.is_closed()
        client.close()
    assert Client().tell(f"REVIEWER {r8}") == "OK r8\n"
    assert all(client.ask("PAPERS") == "0" for client in clients[8:] + editors)


with running("ticket"):
    timed(sixty_reviewers_leave_room_for_four_editors)
