#!/usr/bin/env python3
# Editors who follow very many papers aren't cut off when a crowd makes memory short.
import time
from concurrent.futures import ThreadPoolExecutor

from relay import (
    EDITOR_SECRET, PROSE, TALL, Client, follow, new_papers, new_reviewer, running, store_bulk, timed,
)


def pause_sixty_reports(panel):
    clients = [Client("REVIEWER", panel[i % 8]) for i in range(60)]
    for client in clients:
        client.send(f"REPORT big\n{PROSE}")
    time.sleep(1)
    return clients


def editors_follow_during_a_crowd(papers, panel):
    early, late = [Client("EDITOR", EDITOR_SECRET) for _ in range(2)]
    store_bulk()
    follow(early, papers)
    crowd = pause_sixty_reports(panel)
    follow(late, papers)
    for editor in [early, late]:
        assert editor.ask("FOLLOW big 7") == "8" and editor.await_texts(1) == [TALL]
        assert len(editor.read_lines(editor.ask("PAPERS"))) > len(papers)
    return crowd


def editor_catches_up_during_a_crowd(papers, panel):
    def comment_on(share):
        with Client("EDITOR", EDITOR_SECRET) as writer:
            writer.send("\n".join(f"COMMENT {paper} x" for paper in share))
            assert {writer.reply() for _ in share} == {"OK 1\n"}

    editor = Client("EDITOR", EDITOR_SECRET)
    follow(editor, papers)
    editor.send("DECIDE big 0 accept\nYes.")  # Messages wait until the letter ends.
    with ThreadPoolExecutor(40) as pool:
        list(pool.map(comment_on, [papers[i::40] for i in range(40)]))
    store_bulk()
    crowd = pause_sixty_reports(panel)
    assert editor.tell(".") == "ERR stale\n"
    assert sorted(message[0] for message in editor.await_messages(len(papers))) == papers
    return crowd


for check in [editors_follow_during_a_crowd, editor_catches_up_during_a_crowd]:
    with running(check.__name__):
        papers = new_papers([f"{i:064}" for i in range(40_000)])
        crowd = timed(check, papers, [new_reviewer(f"w{i}", ["big"], TALL) for i in range(8)])
        assert {client.tell(".") for client in crowd} <= {"ERR final\n", "ERR try_later\n"}
