#!/usr/bin/env python3
"""Rehearses the example as README.md does."""
import os
from desk import Desk

example = os.path.join(os.path.dirname(os.path.abspath(__file__)), "..", "example")
with Desk(example, "--rehearse", "17:36") as desk:
    desk.wait_for("HOLD 17:47")
    desk.press("++++")
    desk.wait_for("HOLD 17:48")
    desk.press("q")
    assert desk.wait_for_exit() == 0
