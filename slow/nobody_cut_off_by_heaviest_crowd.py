#!/usr/bin/env python3
# The heaviest crowd that reviewers can make, on a full server. Run it in an empty folder, with
# PROGRAM set to the built server and PORT to a free port.
import sys
from pathlib import Path

sys.path.append(str(Path(__file__).resolve().parent.with_name("test")))

from crowd import new_panel, nobody_is_cut_off
from relay import running, store_ordinary_papers, timed

with running("data"):
    panel = timed(new_panel)
    timed(store_ordinary_papers)
    timed(nobody_is_cut_off, panel, 1000)
