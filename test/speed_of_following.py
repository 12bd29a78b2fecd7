#!/usr/bin/env python3
# An editor follows every paper of a very large journal, on one connection.
import time
from statistics import median

from relay import EDITOR_SECRET, OTHER_EDITOR_SECRET, Client, follow, new_papers, running, timed


def following_takes_seconds(papers, batch_size):
    follower = Client("EDITOR", EDITOR_SECRET)
    deadline = time.monotonic() + 10 * len(papers) / 20_000
    for done in range(0, len(papers), batch_size):
        follow(follower, papers[done : done + batch_size])
        assert time.monotonic() < deadline, f"the time ran out after {done} papers"

    ends = [papers[0], papers[-1]]
    with Client("EDITOR", OTHER_EDITOR_SECRET) as other:
        for paper in ends:
            other.ask(f"COMMENT {paper} Hello?")
    follower.await_messages(2)
    assert follower.tell("ROSTER nowhere") == "ERR missing\n"
    assert follower.messages == [(paper, 1, "editor", "comment", "Hello?") for paper in ends]


def nothing_is_slower_for_following_more(papers):
    """Compares an editor who follows 200 papers with one who follows all the rest."""

    def hear_comment(client, paper):
        writer.ask(f"COMMENT {paper} Hello?")
        client.await_messages(1)

    def comment(client, paper):
        client.ask(f"COMMENT {paper} Hello.")
        client.await_messages(1)

    def replay(client, paper):
        client.await_messages(int(client.ask(f"FOLLOW {paper} 0")))

    def read_roster(client, paper):
        client.read_lines(client.ask(f"ROSTER {paper}"))

    def seconds(action, client, first):
        began = time.monotonic()
        for paper in papers[first : first + 10]:
            action(client, paper)
            client.messages.clear()
        return time.monotonic() - began

    writer, narrow, wide = [Client("EDITOR", EDITOR_SECRET) for _ in range(3)]
    follow(narrow, papers[:200])
    follow(wide, papers[200:])
    for action in [hear_comment, comment, replay, read_roster]:
        ratio = median(
            seconds(action, wide, 200 + i) / seconds(action, narrow, i) for i in range(0, 200, 10)
        )
        assert ratio < 3, f"{action.__name__} is {ratio:.0f} times slower"


for count, batch_size in [(20_000, 20_000), (40_000, 1)]:
    with running(f"papers{count}"):
        papers = timed(new_papers, [f"p{i}" for i in range(count)])
        timed(following_takes_seconds, papers, batch_size)
with running("compared"):
    timed(nothing_is_slower_for_following_more, new_papers([f"p{i}" for i in range(40_000)]))
