#!/usr/bin/env python3
"""Draws large logs with the built program, and checks the SVG against a second, plain replay."""
import os
import random
import re
import subprocess
import xml.etree.ElementTree as ElementTree

PROGRAM = os.environ["PROGRAM"]
SVG = "{http://www.w3.org/2000/svg}"


def draw(log):
    subprocess.run([PROGRAM, "draw", log, "-o", "out.svg"], check=True, timeout=120)
    assert os.path.getsize("out.svg") < 5_000_000, "the picture grew with the log"
    return ElementTree.parse("out.svg").getroot()


def with_class(root, group, name):
    return root.findall(f".//{SVG}g[@id='{group}']//*[@class='{name}']")


def circle_totals(root):
    titles = [circle.find(SVG + "title").text for circle in with_class(root, "session", "trade")]
    figures = [re.match(r"(\d+) in (\d+) trade", title.replace(",", "")) for title in titles]
    return sum(int(found[1]) for found in figures), sum(int(found[2]) for found in figures)


def seconds(time):
    hours, minutes, rest = time.split(":")
    return int(hours) * 3600 + int(minutes) * 60 + float(rest)


def replay(log):
    """Returns the fills' quantities, and [time, total waiting, in a gap] after each message."""
    orders, fills, states, total, sequence, in_gap = {}, [], [], 0, 0, False
    for line in open(log):
        words = line.split()
        if words[0] == "order":
            orders[words[1]] = int(words[4])
            total = states[-1][1] = total + int(words[4])
            continue

        if int(words[0]) != sequence + 1:
            in_gap = states[-1][2] = True
        sequence, kind = int(words[0]), words[2]
        if kind == "snapshot":
            orders, total, in_gap = {}, 0, False
        else:
            was = orders.pop(words[3], 0)
            now = 0 if kind == "cancel" else int(words[6])
            if kind == "fill":
                fills.append(now)
                now = max(was - now, 0)
            orders[words[3]] = now
            total += now - was
        states.append([seconds(words[1]), total, in_gap])
    return fills, states


def check_sample(messages):
    with open("sample.log", "w") as log:
        subprocess.run([PROGRAM, "sample", "--messages", str(messages)], stdout=log, check=True)
    root = draw("sample.log")
    fills, states = replay("sample.log")
    assert circle_totals(root) == (sum(fills), len(fills))

    time, waiting, _ = min((state for state in states if not state[2]), key=lambda state: state[1])
    caption = with_class(root, "enlarged", "facts")[0].text.split(" · ")
    assert (seconds(caption[0]), caption[1]) == (time, f"{waiting:,} waiting"), caption

    def pixel(index):
        return (states[index][0] - states[0][0]) / (states[-1][0] - states[0][0]) * width

    width = int(with_class(root, "session", "plot")[0].get("width"))
    doubted = [index for index, state in enumerate(states) if state[2]]
    [hatch] = with_class(root, "session", "gap")
    left = int(hatch.get("x"))
    assert abs(left - pixel(doubted[0])) <= 0.5
    assert abs(left + int(hatch.get("width")) - pixel(doubted[-1] + 1)) <= 0.5


def check_scattered(count):
    """Trades all over the chart, which one huge trade makes tiny, leave the most circles."""
    rng, volume = random.Random(1), 0
    with open("scattered.log", "w") as log:
        for index in range(count):
            time = f"00:{index // 60_000:02}:{index // 1000 % 60:02}.{index % 1000:03}"
            quantity = 10**17 + 1 if index == 7 else rng.randrange(1, 100)
            order = f"{index} buy {rng.randrange(1_000_000)}"
            log.write(f"{2 * index + 1} {time} add {order} {quantity + 5}\n")
            log.write(f"{2 * index + 2} {time} fill {order} {quantity}\n")
            volume += quantity
    assert circle_totals(draw("scattered.log")) == (volume, count)


check_sample(12_000)
check_sample(1_000_000)
check_scattered(200_000)
