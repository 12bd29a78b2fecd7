#!/usr/bin/env python3
# Earlier builds let data take 96 MB of 128. Such a folder still opens, and stands up to a crowd.
from crowd import new_panel, nobody_is_cut_off
from relay import EDITOR_SECRET, Client, running, store_bulk, timed

with running("data", memory="148M"):  # This is full at 96 MB.
    panel = timed(new_panel)
    timed(store_bulk)

with running("data"):
    with Client("EDITOR", EDITOR_SECRET) as editor:
        assert editor.tell("ENROLL newcomer") == "ERR try_later\n"
    timed(nobody_is_cut_off, panel, 10)
