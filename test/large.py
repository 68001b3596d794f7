#!/usr/bin/env python3
"""Runs a large wholesaler's feed, of 10,000 products and a million orders, and prints the times."""
import datetime
import time

from running_board import RunningBoard, line

PRODUCTS = 10_000
TODAY = datetime.date(2027, 1, 7)


def day(offset):
    return TODAY + datetime.timedelta(offset)


# Each product sells 10 a day, and has 500 left, except that the last has 30. Its own line has
# the date that some systems write for one that's unknown. Every other product has the longest
# terms, and a delivery that takes ten years to expire. One in four has stock that expires before
# it's sold, and a life that's too short for all of its safety days.
with open("feed.jsonl", "w") as feed:
    for number in range(PRODUCTS):
        code = f"P{number}"
        last_units = 30 if number == PRODUCTS - 1 else 500
        is_long = number % 2 == 0
        is_perishable = number % 4 == 1
        terms = dict(lead_days=365, cover_days=365) if is_long else dict(lead_days=2, pack_units=48)
        terms.update(life_days=130 if is_perishable else 3660, safety_days=365)
        feed.write(line("0001-01-01", "product", code, name=f"Medicine {number}", min_shelf_days=90, **terms))
        if is_long:
            feed.write(line(day(-9), "purchase", code, id="Y", units=90_000, due=str(day(800)), expires=str(day(3700))))
        for batch, units in enumerate([250, 250, 250, 250, last_units]):
            expires = str(day((126 if is_perishable else 400) + batch))
            feed.write(line(day(-101), "receipt", code, batch=f"B{batch}", units=units, expires=expires))
        feed.write(line(day(-9), "purchase", code, id="X", units=900, due=str(day(60)), expires=str(day(900))))
    for offset in range(-100, 0):
        order = line(day(offset), "order", "CODE", units=10)
        feed.writelines(order.replace("CODE", f"P{number}") for number in range(PRODUCTS))


def timed(what, board, text):
    started = time.monotonic()
    board.wait_for(text)
    print(f"{what}: {time.monotonic() - started:.2f} s")


with RunningBoard(".", "--today", str(TODAY)) as board:
    timed("start", board, "! Short of 570 units from 10 Jan to 7 Mar")

    board.press("b")
    timed("buying list", board, "Buy 3,650 units by 7 Jan, due 7 Jan 2028. 2,250 units short")
    board.press("\x1b")
    board.wait_for("! Short of 570 units")

    with open("feed.jsonl", "a") as feed:
        feed.write(line(TODAY, "recall", "P5000", batch="B4"))
    timed("recall", board, " now ")

    board.press("/p5000\r")
    timed("find", board, "! Short of 600 units from 7 Jan to 7 Mar")

    board.press("a")
    timed("acknowledge", board, "! 500 units of batch B4 recalled")

    board.press("/" + "\x7f" * 5 + "p5001\r\r")
    timed("safety days", board, "Buy 192 units by 24 Jan, due 26 Jan.")
    board.quit()
