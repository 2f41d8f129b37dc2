# Team Argument Map

`argmap` lays out a written debate as an SVG, and shows which points still stand once the replies
are taken into account. Proposals go side by side, with shared reasons between them. Joint reasons
get a bracket, and an objection to a connection ends on that connection's line.

    stet build -o tmp/argmap                          # builds it
    tmp/argmap examples/showcase.debate -o tmp/map.svg
    tmp/argmap examples/showcase.debate --text        # lists the statuses instead
    tmp/argmap examples/museum.debate --width 1920 -o tmp/map.svg   # fits it to a screen
    tmp/argmap examples/museum.debate --first open -o tmp/map.svg   # begins with that proposal

It reads standard input if there's no file, and prints if there's no `-o`. It exits with 1 for a
mistake in the debate, with 2 for a wrong option, a `--first` that names no proposal, a width that's
too small, input that it can't read or a file that it won't replace, and with 3 if it can't write the
output.

`-o` only replaces a file that's empty, or that has the form of a map or a list that `argmap` saves.
It replaces that file whole or not at all. It leaves any other file as it was, and says that it
`would overwrite` it. Devices and pipes are just written to. A list's title can be any line, so one
post, a blank line and an untitled list count as a list, and `-o` replaces them.

## Writing a debate

    title: Should we move?

    proposal move by Ana: Move to the canal warehouse
    proposal stay by Kenji: Stay and refit

    point rent by Ana: The warehouse costs a third less.
      supports move with lease
    point lease: We can end our lease in June.
    point heating by Kenji: Heating it would eat the saving.
      challenges rent + lease -> move
    point loan by Noor: The bank will lend for either.
      supports move
      supports stay

Each point takes one line: `proposal` or `point`, a one-word name, `by` and an author if you like,
a colon, and its text. The lines below it say what it bears on. Posts can come in any order, and a
line that begins with `#` is a comment.

| Below a point | It means |
|-|-|
| `supports x` | It's a reason for x. |
| `challenges x` | It's an objection to x. |
| `supports x with a + b` | It only works together with a and b. An objection can have `with` too. |
| `challenges a -> x` | Even if a is true, it doesn't bear on x. For a bracket, name it all: `a + b -> x`. |
| `challenges c -> a -> x` | It disputes the connection from c to `a -> x`, and so on to any depth. |

A comment that reads as a post's first line, once its leading `#`s, spaces and invisible direction
marks are dropped, ends the post above. Until the next post, a `supports` or `challenges` line is then
refused, so comment those out too. Other comments change nothing.

Files can be joined, as by `cat`. A byte-order mark is ignored at the start of a line, and among a
comment's leading `#`s and spaces. Anywhere else it's refused, since a line break may be missing.

There are four limits, and none of them gives a warning:
- A comment with a mistyped first line, as in `# point damp walls: …`, or with a remark before that
  line, as in `# withdrawn: point damp: …`, is an ordinary comment. The connections below it go to the
  point above.
- After a comment's `#`, the only invisible characters that are dropped are spaces, direction marks
  and the byte-order mark. Any other, such as a zero-width space (U+200B), makes an ordinary comment too.
- Files without a byte-order mark need a final line break to be joined. Otherwise the next file's first
  line becomes part of the last one.
- The first colon and space end a heading, even within an author. So `point b by Ana (re: rent): …` has
  the author `Ana (re`.

## What stands

- A point is **answered** if an objection to it holds, or if it was given reasons and all have failed.
- It's **standing** if every objection has failed, and one of its reasons holds, if it was given any.
- Otherwise it's **unresolved**: it's in a circle that nothing settles, or it depends on one.
- A reason or an objection holds if all of its points stand and every objection to its connection
  has failed. It fails if any one of its points is answered, or if such an objection holds.

A card says why it doesn't stand, and so does a line if you hover over it.

## Reading the map

A bracket may pass over cards that aren't in it. A square stud marks where each of its legs meets a
member, and that card names the bracket in small print, as in `supports move with lease`.

The first letter of the title or of a point's text decides which side it's set from. If that letter
is Arabic or Hebrew, all its lines are set from the right. Everything else is set from the left.
Where directions are mixed, a wrapped line reads as it would in a browser's paragraph. Very rarely,
a line of a text that has its own override marks is shown differently.

The title and a point's text aren't wrapped at a no-break space (U+00A0, U+202F or U+2007). Words so
joined that are too long for a line are broken as a long word is. Anywhere else, and in the list,
these count as plain spaces.

## Choosing which proposal comes first

`--first NAME` gives that proposal the leftmost place in the top row, with its shaded column. The
others follow in their usual order, except that those which shared reasons link to it come next, so
that no unrelated proposal parts them. If the map has `a b c`, `--first c` gives `c a b`, or `c b a` if
`b` and `c` alone share a reason. With `--text`, its line comes first under "Proposals", and no other
line moves. A map or a list that it already leads is unchanged.

The name matches whatever its case. Write one that begins with a dash as `--first=-name`. If no
proposal has that name, even if an ordinary point does, nothing is printed or saved.

With `--width`, this is the map that's fitted. Its least width may differ from the usual map's, since
shared points are placed between their proposals in the new order.

## Fitting a screen or a page

`--width PIXELS` keeps the whole page to at most that width, and lets it grow downward. It takes a
whole number above zero, and can't go with `--text`. A map that already fits is unchanged.

Nothing is shrunk or left out. The proposals keep the top row, and other cards move down within their
shaded column, with their lines along its sides. A thread is kept together, so a later reason may
wait below an earlier one's replies. A bracket that takes several rows has one spine, which joins
them all to its plus. The title, the summary and the legend wrap.

A width is refused only if the map is too wide even with each shaded column one card across. Then
nothing is printed or saved, and the message says `needs a width of at least N`. N and every larger
width work, and the page at N is just that wide. These can force a refusal:
- **Many shaded columns.** The margins take 68 pixels, each proposal 320, and each other column 240.
  A debate with no proposals is one column.
- **Many lines beside one card.** Each takes 20 pixels, and a proposal's column has room for four
  already. So twelve reasons for one proposal need 528.
- **Many lines to or from one card.** It grows by 20 pixels for each line past the 9th on its top or
  its bottom, or past the 13th on a proposal.

## What's proved, and what's tested

Proved of joining the posts, whenever they're accepted (src/debate.stet):
- Each post becomes one point, with its own name, author and text.
- The connections are just those that the posts state, with the same sources, stance and target.
- Each connection is counted for or against its own target, as it was posted, and no other.

Proved of the statuses, for any debate once it's joined (src/outcome.stet, src/fairness.stet):
- Every point and connection gets exactly the status that the rules above give it. So an objection
  counts only while it stands, and joint reasons fail together.
- A circle that the rest of the debate doesn't settle stays unresolved. Nothing is called standing or
  answered unless the rules leave no other choice.
- The order of the points and connections changes no status.
- Nothing is answered unless there's an objection somewhere.
- Working them out always finishes, and can't crash unless memory runs out.

Proved of saving (src/main.stet):
- A file is checked before it's written, and is left alone unless it passes. Which files pass is only
  tested.

Proved of fitting, whenever the drawing finishes (src/svg.stet, src/layout.stet, src/grid.stet):
- A map has one least width, with or without `--first`. Every smaller width is refused with that
  number, and no other width is refused. That it's no larger than it should be, or than the page
  that's drawn at that width, is only tested.
- The room that's set aside for the shaded columns and the margins is never more than `--width`. That
  the page, and all that's drawn on it, stays within that width is only tested.

Proved of `--first` (src/debate.stet, src/line_up.stet):
- The name finds the proposal that has it, or nothing if no proposal does.
- The step that moves it to the front of the proposals does so, and loses or repeats none of them.
  That the map and the list then show it first is only tested.

No proof covers reading the text, or what the finished map or list shows. These are only tested:
- Reading the text and the options, which debates are accepted or refused, and that a connection
  which is stated twice appears once.
- That commenting out a post's first line never gives its connections to another point, within the
  limits above, and that a byte-order mark inside a line is refused.
- That the map and the list show the right statuses, and the notes that say why. Generated debates
  are compared with a separate model of the rules.
- That the same posts in any order give the same debate, and the same map byte for byte.
- The picture. The SVG of each generated debate is read back and checked (src/map_rules.tests,
  src/legibility.tests):
  - Each point has one card, which is on the page, holds all its text and is covered by nothing.
  - Each line of text starts from the side that it should.
  - A card's words have a contrast of 4.5 to 1 or more with what's behind them, and each status has
    its own icon and a clearly different color of band.
  - Proposals share the top row, and a shared reason lies between those that it supports.
  - Proposals that shared reasons link sit together, with no other among them.
  - Each line or bracket starts at its sources, and no two lines merge.
  - Each leg has a stud and nothing else does, and each card names just the brackets that it's in.
  - Each tip points at its card, or at a ring that's on the challenged line and no other.
  - Each line and bracket has its status's dashes, and no support has the color of a challenge.
- That wrapping loses nothing, and keeps to plain spaces unless a word is too long.
- That wrapping reorders nothing. Chromium shows 900 generated texts that mix directions, and each
  line is compared with its own paragraph (test/word_order.py, which is skipped without Chromium).
  No other viewer is tried.
- That a fitted map keeps all of those rules, with its type sizes, its columns and each point below
  what it bears on, and that one which already fits is unchanged (src/fitting.tests). How well it uses
  its room, and how near a reply stays, are tested on chosen shapes.
- That the proposal which `--first` names is leftmost on the map and first in the list, with the others
  in the order above, and that one which already leads changes nothing. Each proposal of a generated
  debate is tried, and its map has to keep all of the picture's rules (src/leading.tests).
- That a saved map replaces the old file whole or not at all, and only if that's empty, a map or a
  list. Generated debates are commented out, quoted, saved as UTF-16 and pasted into maps and lists,
  and each has to be spared.
- That the rest of the program finishes, and how fast. It's run on debates of 3,000 points in twelve
  awkward shapes, with and without `--width`, and on one with `--first`. Each run has to end within
  ten seconds.

Outside the step that works out the statuses, any index or sum that the compiler can't prove safe is
checked at run time.

Text is wrapped by Helvetica's widths, which Arial and Liberation Sans share. A test checks that
there's room for emoji, and for that last font's Latin, Greek and Cyrillic letters. Other scripts get
an estimate, so their text may run past the edge of a card.
