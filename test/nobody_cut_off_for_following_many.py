#!/usr/bin/env python3
# Editors who follow very many papers aren't cut off when a crowd makes memory short.
from concurrent.futures import ThreadPoolExecutor

from crowd import new_tall_panel, paused_crowd
from relay import EDITOR_SECRET, TALL, Client, follow, new_papers, on_new_server, store_bulk

PAPERS = [f"{i:064}" for i in range(40_000)]


def editors_follow_during_a_crowd():
    new_papers(PAPERS)
    panel = new_tall_panel()
    early, late = [Client("EDITOR", EDITOR_SECRET) for _ in range(2)]
    store_bulk()
    follow(early, PAPERS)
    with paused_crowd(panel, 60):
        follow(late, PAPERS)
        for editor in [early, late]:
            assert editor.ask("FOLLOW big 7") == "8" and editor.await_texts(1) == [TALL]
            assert len(editor.read_lines(editor.ask("PAPERS"))) > len(PAPERS)


def editor_catches_up_during_a_crowd():
    def comment_on(share):
        with Client("EDITOR", EDITOR_SECRET) as writer:
            writer.send("\n".join(f"COMMENT {paper} x" for paper in share))
            assert {writer.reply() for _ in share} == {"OK 1\n"}

    new_papers(PAPERS)
    panel = new_tall_panel()
    editor = Client("EDITOR", EDITOR_SECRET)
    follow(editor, PAPERS)
    editor.send("DECIDE big 0 accept\nYes.")  # Messages wait until the letter ends.
    with ThreadPoolExecutor(40) as pool:
        list(pool.map(comment_on, [PAPERS[i::40] for i in range(40)]))
    store_bulk()
    with paused_crowd(panel, 60):
        assert editor.tell(".") == "ERR stale\n"
        assert sorted(message[0] for message in editor.await_messages(len(PAPERS))) == PAPERS


on_new_server(editors_follow_during_a_crowd)
on_new_server(editor_catches_up_during_a_crowd)
