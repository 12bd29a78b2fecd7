#!/usr/bin/env python3
# Whatever a crowd sends or leaves unread on a full server, everyone gets the right answers. The
# script in slow/ has each of them follow 1,000 papers.
from crowd import new_panel, nobody_is_cut_off
from relay import running, store_ordinary_papers, timed

with running("data"):
    panel = timed(new_panel)
    timed(store_ordinary_papers)
    timed(nobody_is_cut_off, panel, 200)
