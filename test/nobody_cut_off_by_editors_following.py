#!/usr/bin/env python3
# However many papers editors try to follow between them, on a full server, nobody is cut off.
import time

from crowd import new_tall_panel, paused_crowd
from relay import EDITOR_SECRET, TALL, Client, new_papers, running, store_bulk, timed


def follow_what_fits(editor, papers):
    """Returns how many were followed before the first refusal."""
    for done in range(0, len(papers), 1000):
        editor.send("\n".join(f"FOLLOW {paper} 0" for paper in papers[done : done + 1000]))
        replies = [editor.reply() for _ in range(1000)]
        if "ERR try_later\n" in replies:
            assert set(replies) <= {"OK 0\n", "ERR try_later\n"}
            return done + replies.index("ERR try_later\n")
        assert set(replies) == {"OK 0\n"}
    return len(papers)


def editors_follow_everything(papers, panel, editor_count):
    """The other connections are reviewers', who have all paused in a large report."""
    bob = Client("REVIEWER", panel[7])
    with paused_crowd(panel, 63 - editor_count):
        editors = [Client("EDITOR", EDITOR_SECRET) for _ in range(editor_count)]
        for editor in editors:
            assert editor.ask("FOLLOW big 8") == "8"
        counts = [follow_what_fits(editor, papers) for editor in editors]
        assert counts[0] == len(papers) and min(counts) >= 99, counts

        for editor in editors:
            editor.send("FOLLOW big 7")
        time.sleep(1)
        assert bob.ask("FOLLOW big 7") == "8" and bob.await_texts(1) == [TALL]
        for editor in editors:
            assert editor.reply() == "OK 8\n" and editor.await_texts(1) == [TALL]

    for client in [bob, *editors]:
        client.quit()
    time.sleep(1)  # The server has to finish closing them.


for id_size, paper_count, editor_counts in [(8, 20_000, [63]), (64, 40_000, [63, 8])]:
    with running(f"ids{id_size}"):
        papers = new_papers([f"{i:0{id_size}}" for i in range(paper_count)])
        panel = new_tall_panel()
        store_bulk()
        for editor_count in editor_counts:
            timed(editors_follow_everything, papers, panel, editor_count)
