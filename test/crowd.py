# The crowds that the nobody_cut_off scripts share. Those scripts test rule 16.
import random
import time
from concurrent.futures import ThreadPoolExecutor
from contextlib import contextmanager

from relay import EDITOR_SECRET, LONGEST_COMMENT, ONE_LINE, PROSE, TALL, Client, new_reviewer

REPORTS = {"prose": PROSE, "tall": TALL, "line": ONE_LINE}
SMALL_PAPERS = [f"{i:064}" for i in range(1000 - len(REPORTS))]


def pause_in_reports(writers, report):
    """Returns a connection for each (secret, paper), which has sent all but its closing dot."""
    clients = [Client("REVIEWER", secret) for secret, _ in writers]
    for client, (_, paper) in zip(clients, writers):
        client.send(f"REPORT {paper}\n{report}")
    time.sleep(1)
    return clients


def new_tall_panel():
    """Returns the secrets of 8 reviewers, who have each made a tall report on the paper big."""
    return [new_reviewer(f"w{i}", ["big"], TALL) for i in range(8)]


@contextmanager
def paused_crowd(tall_panel, size):
    """Keeps that many connections paused in a second report on big, and then has them finish."""
    clients = pause_in_reports([(tall_panel[i // 8], "big") for i in range(size)], PROSE)
    yield
    assert {client.tell(".") for client in clients} <= {"ERR final\n", "ERR try_later\n"}
    for client in clients:
        client.quit()


# A habit is one way to tie up a connection. It begins, yields while the rest of the crowd does the
# same, and then finishes and checks its replies.


def is_editor(client):
    return client.secret == EDITOR_SECRET


def stall_on_replay(client, paper):
    client.send(f"FOLLOW {paper} {7 if paper == 'tall' else 0}")
    yield
    assert client.reply() == "OK 8\n"
    assert set(client.await_texts(1 if paper == "tall" else 8)) == {REPORTS[paper]}


def stall_on_listing(client, _):
    client.send("\n".join(["PAPERS"] * 12))
    yield
    for _ in range(12):
        assert len(client.read_lines(client.reply()[3:])) >= 1000


def pause_in_text(client, paper):
    command = f"DECIDE {paper} 0 accept" if is_editor(client) else f"REPORT {paper}"
    client.send(f"FOLLOW {paper} 8\n{command}\n{REPORTS[paper]}", end="")
    assert client.reply() == "OK 8\n"
    yield
    client.send("\n.")
    yield
    answer = "ERR stale\n" if is_editor(client) else f"OK {client.place + 1}\n"
    assert client.reply() in [answer, "ERR try_later\n"]


def pause_in_comment(client, _):
    client.send(f"COMMENT nowhere {LONGEST_COMMENT}", end="")
    yield
    assert client.tell("") == ("ERR missing\n" if is_editor(client) else "ERR unassigned\n")


HABITS = [stall_on_replay, stall_on_listing, pause_in_text, pause_in_comment]


def new_panel():
    """Returns the secrets of 8 reviewers, who have each reported on the same 1,000 papers."""
    with ThreadPoolExecutor(8) as pool:
        panel = list(pool.map(lambda i: new_reviewer(f"r{i}", SMALL_PAPERS, "Yes."), range(8)))
    for i, secret in enumerate(panel):
        with Client("EDITOR", EDITOR_SECRET) as editor, Client("REVIEWER", secret) as client:
            for paper, report in REPORTS.items():
                editor.ask(f"ASSIGN {paper} r{i}")
                client.ask(f"REPORT {paper}\n{report}\n.")
    return panel


def nobody_is_cut_off(panel, followed_count):
    """Fills 64 connections. All but one follow that many papers, and take up habits in rounds."""
    crowd = [Client("EDITOR", EDITOR_SECRET) for _ in range(4)]
    for i in range(59):
        crowd.append(Client("REVIEWER", panel[i % 8]))
        crowd[-1].place = i % 8
    for client in crowd:
        client.send("\n".join(f"FOLLOW {paper} 8" for paper in SMALL_PAPERS[:followed_count]))
        assert {client.reply() for _ in SMALL_PAPERS[:followed_count]} == {"OK 8\n"}

    draw = random.Random(1)
    for choices in [[habit] for habit in HABITS] + [HABITS] * 2:
        print("round of", *[habit.__name__ for habit in choices], flush=True)
        habits = [draw.choice(choices)(client, draw.choice(list(REPORTS))) for client in crowd]
        for habit in habits:
            next(habit)
        time.sleep(2)

        with Client("REVIEWER", panel[7]) as prompt:
            assert prompt.ask("FOLLOW tall 7") == "8" and prompt.await_texts(1) == [TALL]
        for habit in habits * 2:
            next(habit, None)
        for client in crowd:
            client.messages.clear()
