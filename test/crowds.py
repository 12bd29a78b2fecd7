#!/usr/bin/env python3
# Runs habits.py's crowds on a full server. slow/crowds.py has each of them follow 1,000 papers.
from habits import new_panel, nobody_is_cut_off
from relay import running, store_ordinary_papers, timed

with running("data"):
    panel = timed(new_panel)
    timed(store_ordinary_papers)
    timed(nobody_is_cut_off, panel, 200)

with running("only-ordinary"):
    assert 3600 < timed(store_ordinary_papers) < 3900  # README.md's table gives this.
