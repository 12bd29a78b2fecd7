#!/usr/bin/env python3
# Runs the built server on real sockets and a real disk, at the largest sizes that it allows.
import socket
import tarfile
import threading
from concurrent.futures import ThreadPoolExecutor
from pathlib import Path

from relay import EDITOR_SECRET, LONGEST_COMMENT, OTHER_EDITOR_SECRET, Client, join, start, timed


def full_panel_sees_one_order(editor):
    def discuss(client):
        client.ask("REPORT crowded\nAccept.\n.")
        for _ in range(4):
            client.ask("COMMENT crowded I agree.")
        return client.await_messages(500)

    clients = [join(editor, f"r{i}", ["crowded"]) for i in range(100)]
    with ThreadPoolExecutor(100) as pool:
        seen = list(pool.map(discuss, clients))
    assert all(messages == seen[0] for messages in seen)
    assert [message[1] for message in seen[0]] == list(range(1, 501))
    assert len({message[2] for message in seen[0]}) == 100
    assert len(editor.read_lines(editor.ask("ROSTER crowded"))) == 100


def one_connection_follows_1000_papers(editor):
    papers = [f"p{i}" for i in range(1000)]
    client = join(editor, "busy", papers)
    for paper in papers:
        client.ask(f"REPORT {paper}\nAccept.\n.")
    assert [message[0] for message in client.await_messages(1000)] == papers
    assert len(client.read_lines(client.ask("PAPERS"))) == 1000
    return client


def leaving_one_of_1000_papers_makes_room(editor, client):
    editor.send("ASSIGN one-more busy")
    assert editor.reply() == "ERR quota\n"
    assert editor.ask("UNASSIGN p500 busy") == ""
    editor.ask("ASSIGN one-more busy")
    assert len(client.read_lines(client.ask("PAPERS"))) == 1000


def longest_discussion_reaches_a_stalled_client(editor):
    stalled = join(editor, "stalled", ["long"])
    writers = [join(editor, f"writer{i}", ["long"]) for i in range(4)]
    reports = ["x" * (256 << 10), "x" + "\n" * ((256 << 10) - 1)] + ["Accept."] * 3
    for client, report in zip([stalled] + writers, reports):
        client.ask(f"REPORT long\n{report}\n.")
    for i in range(1000):
        writers[i % 4].ask(f"COMMENT long {LONGEST_COMMENT}")
    messages = stalled.await_messages(1005)
    assert [message[4] for message in messages] == reports + [LONGEST_COMMENT] * 1000
    return stalled


def replay_is_the_same(earlier):
    client = Client("REVIEWER", earlier.secret)
    client.send("FOLLOW long 0")
    client.socket.shutdown(socket.SHUT_WR)  # A client that has finished sending still gets it all.
    assert client.reply() == "OK 1005\n"
    assert client.await_messages(1005) == earlier.messages


def replay_works_once_memory_is_full(editor, earlier):
    fillers = [join(editor, f"filler{i}", [f"filled{i}"]) for i in range(40)]
    for i, filler in enumerate(fillers):
        filler.ask(f"REPORT filled{i}\nAccept.\n.")
    for i in range(10_000):
        filler = fillers[i % 40]
        filler.send(f"COMMENT filled{i % 40} {LONGEST_COMMENT}")
        if not (reply := filler.reply()).startswith("OK"):
            break
    assert reply == "ERR try_later\n"
    replay_is_the_same(earlier)


def one_secret_leaves_room_for_others(editor):
    ann, bob = editor.ask("ENROLL ann"), editor.ask("ENROLL bob")
    together = threading.Barrier(200)

    def sign_in(_):
        together.wait()
        client = Client()
        try:
            client.send(f"REVIEWER {ann}")
            return client, client.reply()
        except ConnectionError:  # The listener resets some of a flood that it has no room for.
            return client, None

    with ThreadPoolExecutor(200) as pool:
        attempts = list(pool.map(sign_in, range(200)))
    admitted = [client for client, reply in attempts if reply == "OK ann\n"]
    assert len(admitted) == 8, f"{len(admitted)} got in"
    Client("REVIEWER", bob)
    Client("EDITOR", EDITOR_SECRET)
    assert all(client.ask("PAPERS") == "0" for client in admitted)
    for client, reply in attempts:
        if reply not in ["OK ann\n", None]:
            assert reply in ["ERR quota\n", "BYE busy\n"] and client.is_closed(), reply


def one_reviewer_leaves_memory_for_others(editor):
    papers = [f"flooded{i}" for i in range(10)]
    flooder, other = join(editor, "flooder", papers), join(editor, "other", ["calm"])
    for paper in papers:
        flooder.ask(f"REPORT {paper}\nAccept.\n.")
    for i in range(10_000):
        flooder.send(f"COMMENT {papers[i % 10]} {LONGEST_COMMENT}")
        reply = flooder.reply()
        assert reply.startswith("OK") if i < 256 else reply == "ERR quota\n", (i, reply)
    other.ask("REPORT calm\nAccept.\n.")
    editor.ask("ENROLL newcomer")


def decisions_race_reports(editor):
    papers = [f"raced{i}" for i in range(200)]
    ann, bob = join(editor, "racer-ann", papers), join(editor, "racer-bob", papers)
    reported = []
    for i, paper in enumerate(papers):
        ann.ask(f"REPORT {paper}\nAccept.\n.")
        requests = [(bob, f"REPORT {paper}\nReject.\n."), (editor, f"DECIDE {paper} 1 accept\nYes.\n.")]
        for client, request in requests[:: 1 if i % 2 else -1]:
            client.send(request)
        replies = (bob.reply(), editor.reply())
        assert replies in [("OK 2\n", "ERR stale\n"), ("ERR closed\n", "OK 2\n")], replies
        if replies[0] == "OK 2\n":
            reported.append(paper)
    bob.read_lines(bob.ask("PAPERS"))
    assert [message[:2] for message in bob.messages] == [(p, n) for p in reported for n in [1, 2]]


def removals_race_comments(editor):
    papers = [f"left{i}" for i in range(200)]
    ann, bob = join(editor, "leaver", papers + ["kept"]), join(editor, "stayer", papers)
    ann.ask("REPORT kept\nAccept.\n.")
    for i, paper in enumerate(papers):
        for client in [ann, bob]:
            client.ask(f"REPORT {paper}\nAccept.\n.")
        requests = [(ann, f"COMMENT {paper} Wait."), (editor, f"UNASSIGN {paper} leaver")]
        for client, request in requests[:: 1 if i % 2 else -1]:
            client.send(request)
        assert editor.reply() == "OK\n"
        number = bob.ask(f"COMMENT {paper} Gone.")
        assert (ann.reply(), number) in [("OK 3\n", "4"), ("ERR unassigned\n", "3")]
    editor.ask("COMMENT kept Still here?")
    assert len(ann.read_lines(ann.ask("PAPERS"))) == 1
    assert ann.messages[-1] == ("kept", 2, "editor", "comment", "Still here?")
    assert all(message[4] != "Gone." for message in ann.messages)


def one_paper_goes_through_3000_reviewers(editor):
    def rotate(i):
        own, given = Client("EDITOR", EDITOR_SECRET), []
        for name in names[i::20]:
            own.ask(f"ENROLL {name}")
            given.append(own.ask(f"ASSIGN rotated {name}"))
            own.ask(f"UNASSIGN rotated {name}")
        return given

    names = [f"r{i:063}" for i in range(3000)]
    with ThreadPoolExecutor(20) as pool:
        given = sum(pool.map(rotate, range(20)), [])
    assert len(set(given)) == 3000
    assert editor.ask("ROSTER rotated") == "0"
    assert editor.ask(f"ASSIGN rotated {names[0]}") == given[0]


def two_editors_share_1000_comments(editor):
    def comment(client):
        return [int(client.ask(f"COMMENT asked {LONGEST_COMMENT}")) for _ in range(500)]

    ann = join(editor, "asked-ann", ["asked"])
    with ThreadPoolExecutor(2) as pool:
        numbers = sum(pool.map(comment, [editor, Client("EDITOR", OTHER_EDITOR_SECRET)]), [])
    assert sorted(numbers) == list(range(1, 1001))
    editor.send("COMMENT asked x")
    assert editor.reply() == "ERR quota\n"

    assert ann.ask("REPORT asked\nAccept.\n.") == "1001"
    assert ann.ask("COMMENT asked x") == "1002"
    letter = "x" + "\n" * ((256 << 10) - 1)
    assert editor.ask(f"DECIDE asked 1002 accept\n{letter}\n.") == "1003"
    editor.send("COMMENT asked x")
    assert editor.reply() == "ERR closed\n"
    assert ann.await_messages(1003)[-1] == ("asked", 1003, "editor", "accept", letter)
    assert editor.ask("FOLLOW asked 0") == "1003"
    assert editor.await_messages(1003) == ann.messages


def editor_lists_20001_papers(editor):
    def fill(i):
        own = Client("EDITOR", EDITOR_SECRET)
        own.ask(f"ENROLL many{i}")
        for paper in papers[i::20]:
            own.ask(f"ASSIGN {paper} many{i}")

    join(editor, "ann", ["p1"])
    papers = [f"q{i:063}" for i in range(20_000)]
    with ThreadPoolExecutor(20) as pool:
        list(pool.map(fill, range(20)))
    assert editor.ask("PAPERS") == "20001"
    assert editor.read_lines(20_001) == ["p1 1 0 0"] + [f"{paper} 1 0 0" for paper in papers]


# The last build that had no allowances wrote this. Ann has a report and 16 MB of comments on p1.
def unpack_old_data():
    with tarfile.open(Path(__file__).with_name("data-before-allowances.tar.xz")) as archive:
        archive.extractall("old")
    return "old/data"


def old_comments_stay_and_use_no_allowance(editor):
    ann = Client("REVIEWER", editor.ask("RESET ann"))
    assert ann.ask("FOLLOW p1 0") == "1001"
    texts = [message[4] for message in ann.await_messages(1001)]
    assert texts == ["Accept."] + [LONGEST_COMMENT] * 1000
    ann.send("COMMENT p1 x")
    assert ann.reply() == "ERR quota\n"  # They still count towards that paper's 1,000.

    editor.ask("ASSIGN p2 ann")
    ann.ask("REPORT p2\nAccept.\n.")
    assert ann.ask(f"COMMENT p2 {LONGEST_COMMENT}") == "2"


def old_seat_can_be_left_and_retaken(editor):
    roster = editor.read_lines(editor.ask("ROSTER p1"))
    editor.ask("UNASSIGN p1 ann")
    assert editor.ask("ROSTER p1") == "0"
    assert roster == [f"ann {editor.ask('ASSIGN p1 ann')} committed"]


def old_paper_is_open(editor):
    assert "p1 1 1 1001" in editor.read_lines(editor.ask("PAPERS"))
    assert editor.ask("DECIDE p1 1001 accept\nYes.\n.") == "1002"


server = start()
try:
    editor = Client("EDITOR", EDITOR_SECRET)
    timed(full_panel_sees_one_order, editor)
    busy = timed(one_connection_follows_1000_papers, editor)
    timed(leaving_one_of_1000_papers_makes_room, editor, busy)
    reader = timed(longest_discussion_reaches_a_stalled_client, editor)

    server.kill()
    server.wait()
    server = start(STET_MEMORY="128M")
    timed(replay_is_the_same, reader)
    timed(one_secret_leaves_room_for_others, Client("EDITOR", EDITOR_SECRET))
    timed(one_reviewer_leaves_memory_for_others, Client("EDITOR", EDITOR_SECRET))
    timed(replay_works_once_memory_is_full, Client("EDITOR", EDITOR_SECRET), reader)

    listener = Client("REVIEWER", reader.secret)
    server.terminate()
    assert listener.reply() == "BYE shutdown\n"
    assert server.wait(timeout=20) == 0

    server = start(unpack_old_data(), STET_MEMORY="128M", DATA_THERE="1")
    timed(old_comments_stay_and_use_no_allowance, Client("EDITOR", EDITOR_SECRET))
    timed(old_seat_can_be_left_and_retaken, Client("EDITOR", EDITOR_SECRET))
    timed(old_paper_is_open, Client("EDITOR", EDITOR_SECRET))
    timed(decisions_race_reports, Client("EDITOR", EDITOR_SECRET))
    timed(removals_race_comments, Client("EDITOR", EDITOR_SECRET))
    timed(two_editors_share_1000_comments, Client("EDITOR", EDITOR_SECRET))

    server.kill()
    server.wait()
    server = start("many", STET_MEMORY="128M")
    timed(editor_lists_20001_papers, Client("EDITOR", EDITOR_SECRET))
    timed(one_paper_goes_through_3000_reviewers, Client("EDITOR", EDITOR_SECRET))
finally:
    server.kill()
