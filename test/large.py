#!/usr/bin/env python3
# Draws very large debates of awkward shapes with the built program, and reads each map back as XML.
import collections
import os
import subprocess
import sys
import time
import xml.etree.ElementTree as xml

SIZE = int(sys.argv[1]) if len(sys.argv) > 1 else 3000  # This has to be even.
HALF = SIZE // 2


def check(shape, lines_of, **expected):
    debate = "".join(f"{lines_of(n)}\n" for n in range(SIZE))
    start = time.monotonic()
    run = subprocess.run(
        [os.environ["PROGRAM"]], input=debate.encode(), stdout=subprocess.PIPE, check=True
    )
    print(f"{shape}: {time.monotonic() - start:.1f} s")

    cards = [
        element
        for element in xml.fromstring(run.stdout).iter()
        if element.get("class", "").startswith("card ")
    ]
    assert sorted(card.get("id") for card in cards) == sorted(f"point-n{n}" for n in range(SIZE))
    statuses = collections.Counter(card.get("class").split()[1] for card in cards)
    assert statuses == expected, (shape, statuses)


def below_proposal(relations_of):
    return lambda n: f"point n{n}: <Reply> & {n}\n{relations_of(n)}" if n else "proposal n0: P"


check("a chain", below_proposal(lambda n: f"challenges n{n - 1}"), standing=HALF, answered=HALF)
check("a fan", below_proposal(lambda n: "challenges n0"), standing=SIZE - 1, answered=1)
check("a tree", below_proposal(lambda n: f"supports n{(n - 1) // 3}"), standing=SIZE)
check(
    "a chain that all supports the proposal",
    below_proposal(lambda n: f"supports n{n - 1}\nsupports n0"),
    standing=SIZE,
)
check(
    "objections to one connection",
    below_proposal(lambda n: "supports n0" if n == 1 else "challenges n1 -> n0"),
    standing=SIZE - 1,
    answered=1,
)
everyone = " + ".join(f"n{n}" for n in range(1, SIZE))
check(
    "one bracket",
    below_proposal(lambda n: f"supports n0 with {everyone}" if n == 1 else ""),
    standing=SIZE,
)
check("a circle", lambda n: f"point n{n}: P\nchallenges n{(n + 1) % SIZE}", unresolved=SIZE)
check(
    "many proposals",
    lambda n: f"proposal n{n}: P"
    if n < HALF
    else f"point n{n}: R\nsupports n{n - HALF}\nsupports n{n * 7 % HALF}",
    standing=SIZE,
)
check(
    "one reason for every other proposal",
    lambda n: f"proposal n{n}: P"
    if n
    else "point n0: R\n" + "".join(f"supports n{other}\n" for other in range(1, SIZE, 2)),
    standing=SIZE,
)
check(
    "one point in every bracket",
    below_proposal(lambda n: "supports n0 with n1"),
    standing=SIZE,
)
reasons = " + ".join(f"n{n}" for n in range(1, HALF))
objections = " + ".join(f"n{n}" for n in range(HALF, SIZE))
brackets = {1: f"supports n0 with {reasons}", HALF: f"challenges {reasons} -> n0 with {objections}"}
check(
    "a bracket against a bracket",
    below_proposal(lambda n: brackets.get(n, "")),
    standing=SIZE - 1,
    answered=1,
)
