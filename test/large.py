#!/usr/bin/env python3
# Draws very large debates of awkward shapes with the built program, and reads each map back as XML.
# Each is drawn as it comes, and then fitted to its least width and to two larger ones.
import collections
import os
import random
import re
import subprocess
import sys
import time
import xml.etree.ElementTree as xml

SIZE = int(sys.argv[1]) if len(sys.argv) > 1 else 3000  # This has to be even.
HALF = SIZE // 2


def run(debate, *options):
    start = time.monotonic()
    result = subprocess.run([os.environ["PROGRAM"], *options], input=debate, capture_output=True)
    seconds = time.monotonic() - start
    assert seconds < 10 or SIZE > 3000, (options, seconds)
    print(f" {seconds:.1f} s", end="")
    return result


# Returns the map's width.
def draw(debate, expected, *options):
    result = run(debate, *options)
    assert result.returncode == 0, (options, result.stderr)
    page = xml.fromstring(result.stdout)
    cards = [element for element in page.iter() if element.get("class", "").startswith("card ")]
    assert sorted(card.get("id") for card in cards) == sorted(f"point-n{n}" for n in range(SIZE))
    statuses = collections.Counter(card.get("class").split()[1] for card in cards)
    assert statuses == expected, (options, statuses)
    if "--first" in options:
        leftmost = min(cards, key=lambda card: int(re.search(r"\d+", card.get("transform"))[0]))
        assert leftmost.get("id") == f"point-{options[options.index('--first') + 1]}", options
    return int(page.get("width"))


def check(shape, lines_of, *options, **expected):
    print(f"{shape}:", end="")
    debate = "".join(f"{lines_of(n)}\n" for n in range(SIZE)).encode()
    widest = draw(debate, expected, *options)

    refusal = run(debate, *options, "--width", "1")
    assert refusal.returncode == 2 and not refusal.stdout, refusal.stderr
    least = int(re.search(rb"needs a width of at least (\d+)", refusal.stderr)[1])
    for width in least, least + 1000, (least + widest) // 2:
        assert draw(debate, expected, *options, "--width", str(width)) <= width
    print()


def below_proposal(relations_of):
    return lambda n: f"point n{n}: <Reply> & {n}\n{relations_of(n)}" if n else "proposal n0: P"


check("a chain", below_proposal(lambda n: f"challenges n{n - 1}"), standing=HALF, answered=HALF)
check("a fan", below_proposal(lambda n: "challenges n0"), standing=SIZE - 1, answered=1)
check("a tree", below_proposal(lambda n: f"supports n{(n - 1) // 3}"), standing=SIZE)
check(
    "a chain that all supports the proposal",
    below_proposal(lambda n: f"supports n{n - 1}\nsupports n0"),
    standing=SIZE,
)
check(
    "objections to one connection",
    below_proposal(lambda n: "supports n0" if n == 1 else "challenges n1 -> n0"),
    standing=SIZE - 1,
    answered=1,
)
everyone = " + ".join(f"n{n}" for n in range(1, SIZE))
check(
    "one bracket",
    below_proposal(lambda n: f"supports n0 with {everyone}" if n == 1 else ""),
    standing=SIZE,
)
check("a circle", lambda n: f"point n{n}: P\nchallenges n{(n + 1) % SIZE}", unresolved=SIZE)
for options in [], ["--first", f"n{HALF - 1}"]:
    check(
        " ".join(["many proposals", *options]),
        lambda n: f"proposal n{n}: P"
        if n < HALF
        else f"point n{n}: R\nsupports n{n - HALF}\nsupports n{n * 7 % HALF}",
        *options,
        standing=SIZE,
    )
check(
    "one reason for every other proposal",
    lambda n: f"proposal n{n}: P"
    if n
    else "point n0: R\n" + "".join(f"supports n{other}\n" for other in range(1, SIZE, 2)),
    standing=SIZE,
)
check(
    "one point in every bracket",
    below_proposal(lambda n: "supports n0 with n1"),
    standing=SIZE,
)
reasons = " + ".join(f"n{n}" for n in range(1, HALF))
objections = " + ".join(f"n{n}" for n in range(HALF, SIZE))
brackets = {1: f"supports n0 with {reasons}", HALF: f"challenges {reasons} -> n0 with {objections}"}
check(
    "a bracket against a bracket",
    below_proposal(lambda n: brackets.get(n, "")),
    standing=SIZE - 1,
    answered=1,
)
rng = random.Random(1)
check(
    "five reasons from each point, for any earlier ones",
    below_proposal(lambda n: "\n".join(f"supports n{rng.randrange(n)}" for _ in range(5))),
    standing=SIZE,
)
