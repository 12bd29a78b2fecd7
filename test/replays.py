#!/usr/bin/env python3
# The longest discussion is replayed whole, after a crash and on a full server (rules 3 and 6).
import socket

from relay import (
    LONGEST_COMMENT, ONE_LINE, TALL, Client, new_client, running, store_ordinary_papers, timed,
)


def longest_discussion_reaches_a_stalled_client():
    stalled = new_client("stalled", ["long"])
    writers = [new_client(f"writer{i}", ["long"]) for i in range(4)]
    reports = [ONE_LINE, TALL] + ["Accept."] * 3
    for client, report in zip([stalled] + writers, reports):
        client.ask(f"REPORT long\n{report}\n.")
    for i in range(1000):
        writers[i % 4].ask(f"COMMENT long {LONGEST_COMMENT}")
    messages = stalled.await_messages(1005)
    assert [message[4] for message in messages] == reports + [LONGEST_COMMENT] * 1000
    return stalled


def replay_is_the_same(earlier):
    client = Client("REVIEWER", earlier.secret)
    client.send("FOLLOW long 0")
    client.socket.shutdown(socket.SHUT_WR)  # A client that has finished sending still gets it all.
    assert client.reply() == "OK 1005\n"
    assert client.await_messages(1005) == earlier.messages


with running("data", memory=None):
    reader = timed(longest_discussion_reaches_a_stalled_client)

with running("data") as server:
    timed(replay_is_the_same, reader)
    assert timed(store_ordinary_papers) < 20_000, "the server didn't fill up"
    timed(replay_is_the_same, reader)

    listener = Client("REVIEWER", reader.secret)
    server.terminate()
    assert listener.reply() == "BYE shutdown\n"
    assert server.wait(timeout=20) == 0
