#!/usr/bin/env python3
"""Rehearses the example, and then follows "Try it" in README.md."""
import os
from desk import Desk

example = os.path.join(os.path.dirname(os.path.abspath(__file__)), "..", "example")
with Desk(example, "--rehearse", "17:36") as desk:
    desk.wait_for("HOLD 17:47")
    desk.press("++++")
    desk.wait_for("HOLD 17:48")
    desk.press("q")
    assert desk.wait_for_exit() == 0

with Desk(example, "--rehearse", "17:36") as desk:
    desk.wait_for("HOLD 17:47")
    desk.press("\x1b[B")
    desk.wait_for("> Hold to 17:47 for IC 204 3,036 315 0 0 advised")
    desk.press("hq")
    desk.wait_for("time,train,choice,advice 17:36,RB 31,hold 17:47,hold 17:47")
    assert desk.wait_for_exit() == 0
