#!/usr/bin/env python3
# A folder that an early build wrote still opens, and every later command works on it.
from relay import EDITOR_SECRET, LONGEST_COMMENT, Client, on_old_data


def old_comments_stay_and_use_no_allowance():
    editor = Client("EDITOR", EDITOR_SECRET)
    ann = Client("REVIEWER", editor.ask("RESET ann"))
    assert ann.ask("FOLLOW p1 0") == "1001"
    texts = [message[4] for message in ann.await_messages(1001)]
    assert texts == ["Accept."] + [LONGEST_COMMENT] * 1000
    ann.send("COMMENT p1 x")
    assert ann.reply() == "ERR quota\n"  # They still count towards that paper's 1,000.

    editor.ask("ASSIGN p2 ann")
    ann.ask("REPORT p2\nAccept.\n.")
    assert ann.ask(f"COMMENT p2 {LONGEST_COMMENT}") == "2"


def old_seat_can_be_left_and_retaken():
    editor = Client("EDITOR", EDITOR_SECRET)
    roster = editor.read_lines(editor.ask("ROSTER p1"))
    editor.ask("UNASSIGN p1 ann")
    assert editor.ask("ROSTER p1") == "0"
    assert roster == [f"ann {editor.ask('ASSIGN p1 ann')} committed"]


def old_paper_is_open():
    editor = Client("EDITOR", EDITOR_SECRET)
    assert "p1 1 1 1001" in editor.read_lines(editor.ask("PAPERS"))
    assert editor.ask("DECIDE p1 1001 accept\nYes.\n.") == "1002"


on_old_data(old_comments_stay_and_use_no_allowance)
on_old_data(old_seat_can_be_left_and_retaken)
on_old_data(old_paper_is_open)
