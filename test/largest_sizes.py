#!/usr/bin/env python3
# Each quota can be used in full, and what has no quota can grow large.
from concurrent.futures import ThreadPoolExecutor

from relay import (
    EDITOR_SECRET, LONGEST_COMMENT, OTHER_EDITOR_SECRET, TALL, Client, new_client, new_papers,
    new_reviewer, on_new_server, on_old_data, store_ordinary_papers,
)


def reviewer_follows_1000_papers_and_leaves_one_for_another():
    papers = [f"p{i}" for i in range(1000)]
    client = new_client("busy", papers)
    for paper in papers:
        client.ask(f"REPORT {paper}\nAccept.\n.")
    assert [message[0] for message in client.await_messages(1000)] == papers
    assert len(client.read_lines(client.ask("PAPERS"))) == 1000

    editor = Client("EDITOR", EDITOR_SECRET)
    assert editor.tell("ASSIGN one-more busy") == "ERR quota\n"
    assert editor.ask("UNASSIGN p500 busy") == ""
    editor.ask("ASSIGN one-more busy")
    assert len(client.read_lines(client.ask("PAPERS"))) == 1000


def one_reviewer_leaves_memory_for_others():
    papers = [f"flooded{i}" for i in range(10)]
    flooder, other = new_client("flooder", papers), new_client("other", ["calm"])
    for paper in papers:
        flooder.ask(f"REPORT {paper}\nAccept.\n.")
    for i in range(10_000):
        flooder.send(f"COMMENT {papers[i % 10]} {LONGEST_COMMENT}")
        reply = flooder.reply()
        assert reply.startswith("OK") if i < 256 else reply == "ERR quota\n", (i, reply)
    other.ask("REPORT calm\nAccept.\n.")
    editor = Client("EDITOR", EDITOR_SECRET)
    editor.ask("ENROLL newcomer")


def two_editors_share_1000_comments():
    def comment(client):
        return [int(client.ask(f"COMMENT asked {LONGEST_COMMENT}")) for _ in range(500)]

    editor = Client("EDITOR", EDITOR_SECRET)
    ann = new_client("asked-ann", ["asked"])
    with ThreadPoolExecutor(2) as pool:
        numbers = sum(pool.map(comment, [editor, Client("EDITOR", OTHER_EDITOR_SECRET)]), [])
    assert sorted(numbers) == list(range(1, 1001))
    editor.send("COMMENT asked x")
    assert editor.reply() == "ERR quota\n"

    assert ann.ask("REPORT asked\nAccept.\n.") == "1001"
    assert ann.ask("COMMENT asked x") == "1002"
    assert editor.ask(f"DECIDE asked 1002 accept\n{TALL}\n.") == "1003"
    editor.send("COMMENT asked x")
    assert editor.reply() == "ERR closed\n"
    assert ann.await_messages(1003)[-1] == ("asked", 1003, "editor", "accept", TALL)
    assert editor.ask("FOLLOW asked 0") == "1003"
    assert editor.await_messages(1003) == ann.messages


def one_paper_goes_through_3000_reviewers():
    def rotate(i):
        own, given = Client("EDITOR", EDITOR_SECRET), []
        for name in names[i::20]:
            own.ask(f"ENROLL {name}")
            given.append(own.ask(f"ASSIGN rotated {name}"))
            own.ask(f"UNASSIGN rotated {name}")
        return given

    names = [f"r{i:063}" for i in range(3000)]
    with ThreadPoolExecutor(20) as pool:
        given = sum(pool.map(rotate, range(20)), [])
    assert len(set(given)) == 3000
    editor = Client("EDITOR", EDITOR_SECRET)
    assert editor.ask("ROSTER rotated") == "0"
    assert editor.ask(f"ASSIGN rotated {names[0]}") == given[0]


def editor_lists_20001_papers():
    new_reviewer("ann", ["p1"])
    papers = new_papers([f"q{i:063}" for i in range(20_000)])
    editor = Client("EDITOR", EDITOR_SECRET)
    assert editor.ask("PAPERS") == "20001"
    assert editor.read_lines(20_001) == ["p1 1 0 0"] + [f"{paper} 1 0 0" for paper in papers]


def ordinary_papers_fit_as_the_readme_says():
    assert 3600 < store_ordinary_papers() < 3900


on_new_server(reviewer_follows_1000_papers_and_leaves_one_for_another)
on_new_server(one_reviewer_leaves_memory_for_others)
on_old_data(two_editors_share_1000_comments)
on_new_server(one_paper_goes_through_3000_reviewers)
on_new_server(editor_lists_20001_papers)
on_new_server(ordinary_papers_fit_as_the_readme_says)
