#!/usr/bin/env python3
# Has Chromium show maps whose texts mix directions. Each line has to read as it does in an HTML
# paragraph with the same breaks.
import html
import json
import os
import random
import re
import shutil
import subprocess
import sys

BROWSER = shutil.which("chromium") or shutil.which("google-chrome")
if not BROWSER:
    print("skipped, since there's no Chromium")
    sys.exit()

# Returns each line that's shown in another order than it should be. Spaces and direction marks are
# left out, since they can't be seen.
COMPARE = r"""
const isSeen = c => !/[\s\p{Cf}\p{Mn}]/u.test(c);

function leftToRight(line) {
  const range = document.createRange(), places = [];
  for (const {0: c, index} of line.textContent.matchAll(/./gu)) {
    if (!isSeen(c)) continue;
    range.setStart(line.firstChild, index);
    range.setEnd(line.firstChild, index + c.length);
    const box = [...range.getClientRects()].sort((a, b) => b.width - a.width)[0];
    places.push([box.left + box.right, c]);
  }
  return places.sort((a, b) => a[0] - b[0]).map(place => place[1]).join("");
}

// The paragraph has no width, so it breaks after each span.
function asParagraph(source, drawn) {
  const paragraph = document.createElement("p"), rest = [...source];
  paragraph.style.width = "0";
  paragraph.dir = drawn.getAttribute("direction") || "ltr";
  for (const line of drawn.children) {
    const span = document.createElement("span");
    let count = [...line.textContent].filter(isSeen).length, text = "";
    while (rest.length && (count > 0 || !isSeen(rest[0]) && rest[0] != " ")) {
      if (isSeen(rest[0])) count--;
      text += rest.shift();
    }
    span.style.whiteSpace = "nowrap";
    span.textContent = text;
    paragraph.append(span, rest[0] == " " ? rest.shift() : document.createElement("wbr"));
  }
  return document.body.appendChild(paragraph);
}

const pairs = expected.map(([selector, source]) => {
  const drawn = document.querySelector(selector);
  return [source, drawn.children, asParagraph(source, drawn).querySelectorAll("span")];
});
const wrong = [];
for (const [source, lines, spans] of pairs) {
  for (let at = 0; at < lines.length; at++) {
    const shown = leftToRight(lines[at]), wanted = leftToRight(spans[at]);
    if (shown != wanted) wrong.push({source, line: lines[at].textContent, shown, wanted});
  }
}
document.body.textContent = JSON.stringify(wrong);
"""


# Each debate is a title, an author and a point's text.
def check(debates):
    page, expected = "<!doctype html><meta charset='utf-8'><body>", []
    for at, (title, author, text) in enumerate(debates):
        debate = f"title: {title}\npoint d by {author}: {text}\n".encode()
        command = [os.environ["PROGRAM"], "--width", "400"]
        drawn = subprocess.run(command, input=debate, capture_output=True, check=True).stdout
        svg = re.sub(r"<style>.*</style>", "", drawn.decode(), flags=re.S) if at else drawn.decode()
        page += f"<div id='map{at}'>{svg}</div>"
        byline = " ".join(["d", "·", *author.split()])
        for part, source in (".heading", title), (".card .muted", byline), (".words", text):
            expected.append([f"#map{at} {part}", source])

    with open("page.html", "w", encoding="utf-8") as file:
        file.write(f"{page}<script>const expected = {json.dumps(expected)};{COMPARE}</script>")
    options = "--headless --no-sandbox --disable-gpu --disable-background-networking --dump-dom"
    shown = subprocess.run(
        [BROWSER, *options.split(), "--user-data-dir=profile", os.path.abspath("page.html")],
        env={**os.environ, "HOME": os.getcwd()},
        capture_output=True,
        check=True,
        timeout=300,
    ).stdout.decode()
    wrong = json.loads(html.unescape(re.search(r"<body>(.*)</body>", shown, re.S)[1]))
    for line in wrong[:5]:
        print(ascii(line))
    assert not wrong, f"{len(wrong)} lines are out of order"


NO_BREAK = "\u00a0\u202f\u2007"
WORDS = "Office Business a C++ café аренда 家賃 نحتاج إلى مخزن זולה שכר".split()
NUMBERS = "365 7 3,000 10-20 50% $5 1.5 +44 12:30 ٣٤ ۱۲".split() + [f"10{c}000" for c in NO_BREAK]
SIGNS = "- , / ? € 🙂 < « » ( ) [ ]".split()
BRACKETS = ["()", "[]", "«»", '""']
MARKS = ["\u200e", "\u200f", "\u061c"]
SCOPES = [f"{c}\u202c" for c in "\u202a\u202b\u202d\u202e"] + [f"{c}\u2069" for c in "\u2066\u2067\u2068"]


# Some words are run together, which makes some too long for a line. With `is_marked`, the text has
# direction marks of its own, which may not pair up.
def sentence(rng, is_marked):
    words = [rng.choice(rng.choice([WORDS, WORDS, NUMBERS, SIGNS])) for _ in range(rng.randrange(4, 30))]
    for _ in range(rng.randrange(4)):
        first, last = sorted(rng.choices(range(len(words)), k=2))
        opening, closing = rng.choice(BRACKETS + SCOPES if is_marked else BRACKETS)
        words[first] = opening + words[first]
        words[last] += closing
    if is_marked:
        words[rng.randrange(len(words))] += rng.choice(rng.choice([MARKS, *SCOPES]))
    glue = rng.choice([0, 0.2, 0.9])
    return "".join(word + ("" if rng.random() < glue else " ") for word in words).strip()


check([("T", "Noor", "نحتاج إلى Office 365 Business")])
rng = random.Random(int(sys.argv[1]) if len(sys.argv) > 1 else 1)
check([[sentence(rng, is_marked=at % 3 == 0) for _ in range(3)] for at in range(300)])
