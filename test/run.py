#!/usr/bin/env python3
"""Types into the built program while its feed grows, and starts it again."""
import os
import time

from running_board import RunningBoard, line

with open("feed.jsonl", "w") as feed:
    feed.write(line("2027-01-05", "product", "A", name="Aspirin", min_shelf_days=30))
    feed.write(line("2027-01-05", "receipt", "A", batch="B1", units=60, expires="2028-01-31"))
    feed.write(line("2027-01-06", "order", "A", units=10))

with RunningBoard(".", "--today", "2027-01-07") as board:
    board.wait_for("in 5d")
    with open("feed.jsonl", "a") as feed:
        feed.write(line("2027-01-07", "recall", "A", batch="B1"))
    board.wait_for(" now ")
    time.sleep(1)  # A problem can't be acknowledged before there's been time to read it.
    board.press("a")
    board.wait_for("! 50 units of batch B1 recalled")
    board.quit()

with RunningBoard(".", "--today", "2027-01-07") as board:
    board.wait_for("! 50 units of batch B1 recalled")
    board.quit()

# Opening a named pipe would wait for ever.
with RunningBoard(".", "--today", "2027-01-07") as board:
    board.wait_for("Aspirin")
    for name, alarm in [("acknowledged.json", "shows as open"), ("feed.jsonl", "Out of date!")]:
        os.mkfifo("pipe")
        os.rename("pipe", name)
        board.wait_for(alarm, seconds=20)
    board.press("a")
    board.wait_for("That wasn't saved", seconds=20)
    board.quit()
