#!/usr/bin/env python3
"""Checks the list and the marks of random logs, one of them long, against a second replay.
Then checks that resending some of their messages only adds a warning."""
import itertools
import os
import random
import re
import subprocess
import xml.etree.ElementTree as ElementTree

SVG = "{http://www.w3.org/2000/svg}"
KINDS = ["gap", "conflict", "off-price", "out-of-turn", "crossed", "wide", "no-buy", "no-sell"]
SPREAD = 4


def clock(ms):
    whole = f"{ms // 3_600_000:02}:{ms // 60_000 % 60:02}:{ms // 1000 % 60:02}"
    return whole + (f".{ms % 1000:03}" if ms % 1000 else "")


def until(ms):
    return "until the end" if ms is None else f"until {clock(ms)}"


def best(book, side):
    prices = [price for on, price, _ in book.values() if on == side]
    return (max if side == "buy" else min)(prices, default=None)


def act(rng, book, faults):
    """Changes the book, and returns the message for that. Adds what's odd about it to `faults`."""
    name, side = rng.choice("abcdef"), rng.choice(["buy", "sell"])
    price = rng.randrange(-3, 2) * (1 if side == "buy" else -1)
    if name not in book and rng.random() < 0.05:
        faults.append(("conflict", f"order {name}, names an order that isn't waiting"))
    elif name not in book:
        book[name] = (side, price, rng.randrange(1, 9))
        return "add {} {} {} {}".format(name, *book[name])
    elif rng.random() < 0.6:
        side, own, left = book[name]
        price, quantity = rng.choice([own, price]), rng.randrange(1, left + 2)
        if quantity > left:
            faults.append(("conflict", f"order {name}, fills more than is waiting"))
        if quantity <= left and price != own:
            faults.append(("off-price", f"order {name} at {own}, filled at {price}"))
        if quantity <= left and best(book, side) != own:
            faults.append(("out-of-turn", f"order {name} at {own}, best was {best(book, side)}"))
        book[name] = (side, own, left - quantity)
        if quantity >= left:
            del book[name]
        return f"fill {name} {side} {price} {quantity}"
    book.pop(name, None)
    return f"cancel {name}"


def make_log(rng, count):
    """Returns a log and its list. The book neither starts nor ends empty, so none is left out."""
    book, log, lines, states = {"a": ("buy", 0, 5)}, [], [], {}
    sequence, time, gap = rng.choice([0, 1200]), 0, None
    for index in range(count):
        lost = rng.choice([1, 1500]) if index and rng.random() < 0.03 else 0
        if lost:
            gap = gap or [time, sequence + 1, 0]
            gap[2] += lost
            states[time] = None
        sequence, time, faults = sequence + lost + 1, time + rng.choice([0, 1, 40]), []
        if index == count - 1:
            book["z"], event = ("sell", 9, 1), "add z sell 9 1"
        elif index == 0 or rng.random() < 0.15:
            orders = ["order {} {} {} {}".format(name, *order) for name, order in book.items()]
            event = "\n".join([f"snapshot {len(book)}"] + orders)
            if gap:
                lines.append((gap[0], gap[1], "gap", f"{until(time)}, {gap[2]} lost"))
            gap = None
        else:
            event = act(rng, book, faults)
        log.append(f"{sequence} {clock(time)} {event}\n")
        lines += [] if gap else [(time, sequence, *fault) for fault in faults]
        states[time] = None if gap else (sequence, best(book, "buy"), best(book, "sell"))
    if gap:
        lines.append((gap[0], gap[1], "gap", f"until the end, {gap[2]} lost"))
    lines += [line for kind in KINDS[4:] for line in periods(states, kind)]
    lines.sort(key=lambda line: (line[0], line[1], KINDS.index(line[2])))
    return "".join(log), [f"{clock(line[0])} {line[1]} {line[2]} {line[3]}" for line in lines]


def periods(states, kind):
    def holds(time):
        if states[time] is None:
            return False
        _, buy, sell = states[time]
        if buy is None or sell is None:
            return kind == "no-buy" and buy is None or kind == "no-sell" and sell is None
        return kind == "crossed" and buy >= sell or kind == "wide" and sell - buy >= SPREAD

    runs = [list(run) for _, run in itertools.groupby(states, holds)] + [[None]]
    for run, after in zip(runs, runs[1:]):
        if holds(run[0]):
            details = until(after[0])
            if kind in ("crossed", "wide"):
                details += f", by up to {max(abs(states[at][1] - states[at][2]) for at in run)}"
            yield run[0], states[run[0]][0], kind, details


def run(command, log):
    arguments = [os.environ["PROGRAM"], command, "-", "--spread", str(SPREAD)]
    return subprocess.run(arguments, input=log, capture_output=True, text=True, check=True)


def check(log, lines):
    assert run("odd", log).stdout.splitlines() == lines, log[:2000]

    marked = [line for line in lines if line.split()[2] not in KINDS[:2]]
    root, done = ElementTree.fromstring(run("draw", log).stdout), 0
    assert f" · {len(marked):,} other odd moment" in root.find(".//*[@class='facts']").text
    for title in root.findall(f".//*[@id='session']/*[@class='odd']/{SVG}title"):
        shown = title.text.splitlines()
        count = 5 + int(shown.pop().split()[1]) if len(shown) > 5 else len(shown)
        assert shown == marked[done:done + len(shown)]
        done += count
    assert done == len(marked)


def check_resent(log):
    rng, messages = random.Random(log), re.findall(r".*\n(?:order .*\n)*", log)
    received, places = [], []
    for sent, message in enumerate(messages, 1):
        received.append(message)
        while rng.random() < 0.1 or sent == len(messages) and not places:
            start = rng.choice([rng.randrange(sent), max(sent - 3, 0)])
            for copy in messages[start:min(start + 3, sent)]:
                places.append(len(received))
                received.append(copy)

    first_line = "".join(received[:places[0]]).count("\n") + 1
    noun = "message" if len(places) == 1 else "messages"
    warning = f"skipped {len(places):,} resent {noun}, starting at line {first_line}"
    for command in ("odd", "draw"):
        clean, resent = run(command, log), run(command, "".join(received))
        assert resent.stdout == clean.stdout, received[:100]
        assert resent.stderr == f"{clean.stderr}depth: warning: {warning}\n", received[:100]


rng = random.Random(1)
for count in [rng.randrange(2, 80) for _ in range(300)] + [500_000]:
    log, lines = make_log(rng, count)
    check(log, lines)
    check_resent(log)
assert {line.split()[2] for line in lines} == set(KINDS), "the long log has every kind"
