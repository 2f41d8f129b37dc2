# Team Argument Map

`argmap` is for a team that debates in writing. It draws the debate as an SVG map, and shows which
points still stand once the replies are taken into account. Here is a small debate, which is in
examples/move.debate:

```text
title: Should we move?

proposal move by Ana: Move to the canal warehouse
proposal stay by Kenji: Stay and refit

point rent by Ana: The warehouse costs a third less.
  supports move with lease
point lease: We can end our lease in June.
point heating by Kenji: Heating it would eat the saving.
  challenges rent + lease -> move
point near by Noor: We're near the station now.
  supports stay
```

Run these commands in this folder. They build the program, save the debate's map as tmp/move.svg,
which any browser can open, and list the statuses.

```sh
stet build -o tmp/argmap
tmp/argmap examples/move.debate -o tmp/move.svg
tmp/argmap examples/move.debate --text
```

The last command prints this list:

```text
Should we move?

Proposals
answered    move: none of its reasons holds
standing    stay

Points
standing    heating
standing    lease
standing    near
standing    rent

Connections
answered    lease + rent -> move: answered by heating
standing    near -> stay
standing    heating -> lease + rent -> move
```

The cheaper rent and the end of the lease only make a reason together. Nobody has answered Kenji's
objection to that reason, so the proposal to move has nothing left to stand on.

On the map, the proposals go side by side, with shared reasons between them. Joint reasons get a
bracket, and an objection to a connection ends on that connection's line. There are two larger
debates in examples/. Add `--width 1920` to fit a map to a screen, or `--first stay` to begin with
that proposal.

The rest of this page is the fine print, and its last section says what's proved and what's only
tested.

## Writing a debate

Each point takes one line: `proposal` or `point`, a one-word name, `by` and an author if you like,
a colon, and its text. The lines below it say what it bears on, and together they make a post.
Posts can come in any order. A debate may have one `title:` line, and a line that begins with `#` is a
comment.

| Below a point | It means |
|-|-|
| `supports x` | It's a reason for x. |
| `challenges x` | It's an objection to x. |
| `supports x with a + b` | It only works together with a and b. An objection can have `with` too. |
| `challenges a -> x` | Even if a is true, it doesn't bear on x. For a bracket, name it all: `a + b -> x`. |
| `challenges c -> a -> x` | It disputes the connection from c to `a -> x`, and so on to any depth. |

A comment that reads as a post's first line, once its leading `#`s, spaces and invisible direction
marks are dropped, ends the post above. Until the next post, a `supports` or `challenges` line is then
refused, so comment those out too. Other comments change nothing.

Files can be joined, as by `cat`. A byte-order mark is ignored at the start of a line, and among a
comment's leading `#`s and spaces. Anywhere else it's refused, since a line break may be missing.

There are four limits, and none of them gives a warning:
- A comment with a mistyped first line, as in `# point damp walls: …`, or with a remark before that
  line, as in `# withdrawn: point damp: …`, is an ordinary comment. The connections below it go to the
  point above.
- After a comment's `#`, the only invisible characters that are dropped are spaces, direction marks
  and the byte-order mark. Any other, such as a zero-width space (U+200B), makes an ordinary comment too.
- Files without a byte-order mark need a final line break to be joined. Otherwise the next file's first
  line becomes part of the last one.
- The first colon and space end a heading, even within an author. So `point b by Ana (re: rent): …` has
  the author `Ana (re`.

## What stands

- A point is **answered** if an objection to it holds, or if it was given reasons and all have failed.
- It's **standing** if every objection has failed, and one of its reasons holds, if it was given any.
- Otherwise it's **unresolved**: it's in a circle that nothing settles, or it depends on one.
- A reason or an objection holds if all of its points stand and every objection to its connection
  has failed. It fails if any one of its points is answered, or if such an objection holds.

A card says why it doesn't stand, and so does a line if you hover over it.

## Reading the map

Each status has its own icon and its own color of band, and a card's words have a contrast of at least
4.5 to 1. A line's dashes show its status, and its color shows whether it supports or challenges. No
two lines merge.

A bracket may pass over cards that aren't in it. A square stud marks where each of its legs meets a
member, and that card names the bracket in small print, as in `supports move with lease`.

The first letter of the title or of a point's text decides which side it's set from. If that letter
is Arabic or Hebrew, all its lines are set from the right. Everything else is set from the left.
Where directions are mixed, a wrapped line reads as it would in a browser's paragraph. Very
rarely, a line of a text that has its own override marks is shown differently from that paragraph.

Text is wrapped by Helvetica's widths, which Arial and Liberation Sans share. There's room for emoji,
and for that last font's Latin, Greek and Cyrillic letters. Other scripts get an estimate, so their
text may run past the edge of a card.

The title and a point's text aren't wrapped at a no-break space (U+00A0, U+202F or U+2007). Words so
joined that are too long for a line are broken as a long word is. Anywhere else, and in the list,
these count as plain spaces.

## Printing and saving

The program reads standard input if it's given no file, and prints if there's no `-o`. It exits with 1
for a mistake in the debate, and with 3 if it can't write the output. It exits with 2 for a wrong
option, a `--first` that names no proposal, a width that's too small, input that it can't read or a
file that it won't replace.

`-o` only replaces a file that's empty, or that has the form of a map or a list that `argmap` saves,
and it replaces that file whole or not at all. It leaves any other file as it was, and says that it
`would overwrite` it. Devices and pipes are just written to.

A list's title can be any line. So one post, a blank line and an untitled list count as a list, and
`-o` replaces them.

## Choosing which proposal comes first

`--first NAME` gives that proposal the leftmost place in the top row, with its shaded column. The
others follow in their usual order, except that those which shared reasons link to it come next, so
that no unrelated proposal parts them. If the map has `a b c`, `--first c` gives `c a b`, or `c b a` if
`b` and `c` alone share a reason. With `--text`, its line comes first under "Proposals", and no other
line moves. A map or a list that it already leads is unchanged.

The name matches whatever its case. Write one that begins with a dash as `--first=-name`. If no
proposal has that name, even if an ordinary point does, nothing is printed or saved.

With `--width`, this is the map that's fitted. Its least width may differ from the usual map's, since
shared points are placed between their proposals in the new order.

## Fitting a screen or a page

`--width PIXELS` keeps the whole page to at most that width, and lets it grow downward. It takes a
whole number above zero, and can't go with `--text`. A map that already fits is unchanged.

Nothing is shrunk or left out. The proposals keep the top row, and other cards move down within their
shaded column, with their lines along its sides. A thread is kept together, so a later reason may
wait below an earlier one's replies. A bracket that takes several rows has one spine, which joins
them all to its plus. The title, the summary and the legend wrap.

A width is refused only if the map is too wide even with each shaded column one card across. Then
nothing is printed or saved, and the message says `needs a width of at least N`. N and every larger
width work, and the page at N is just that wide. These can force a refusal:
- **Many shaded columns.** The margins take 68 pixels, each proposal 320, and each other column 240.
  A debate with no proposals is one column.
- **Many lines beside one card.** Each takes 20 pixels, and a proposal's column has room for four
  already. So twelve reasons for one proposal need 528.
- **Many lines to or from one card.** It grows by 20 pixels for each line past the 9th on its top or
  its bottom, or past the 13th on a proposal.

## What's proved, and what's tested

`stet prove` checks the proofs, and `stet test --scripts` runs the tests. These things are proved:
- **Joining the posts** (src/debate.stet). Whenever the posts are accepted, each becomes one point,
  with its own name, author and text. The connections are just those that the posts state, and each
  counts for or against its own target.
- **The statuses** (src/outcome.stet, src/fairness.stet). Every point and connection gets exactly the
  status that "What stands" gives it, and is unresolved unless those rules leave no other choice. So a
  circle that nothing settles stays unresolved. The order of the points and connections changes no
  status, and nothing is answered unless there's an objection somewhere. This step always finishes, and
  can't crash unless memory runs out.
- **Saving** (src/main.stet). A file is checked before it's written, and is left alone unless it passes.
- **Fitting** (src/svg.stet, src/layout.stet, src/grid.stet). Whenever the drawing finishes, a map has
  one least width. Every smaller width is refused with that number, and no other is refused. The room
  that's set aside for the shaded columns and the margins is never more than `--width`.
- **`--first`** (src/debate.stet, src/line_up.stet). The name finds the proposal that has it, if any
  does. The step that moves it to the front of the proposals does so, and loses or repeats none of them.

Everything else is only tested, mostly on generated debates whose maps are read back from the SVG:
- **Reading.** No proof covers how the text and the options are read, or which debates are refused
  (src/posts.tests, src/debate.tests).
- **What's shown.** The statuses and notes on the map and in the list are compared with a separate
  model of the rules, and the same posts in any order have to give the same map (src/reposting.tests).
- **The picture.** Tests check where the cards and lines go, that nothing hides them, and that they can
  be read (src/map_rules.tests, src/shared_points.tests, src/legibility.tests).
- **Wrapping.** Tests check that no word is lost and that the text has room (src/svg.tests,
  src/lettering.tests). The order of the words is compared with Chromium's, if that's installed, and
  with no other viewer's (test/word_order.py).
- **Saving.** Tests check which files pass, and that one is replaced whole or not at all
  (src/saving.tests).
- **Fitting.** Tests check that the page and all that's on it stay within the width, that the picture
  keeps its rules, and that the least width is no larger than it should be (src/fitting.tests). How well
  a map uses its room is tried on chosen shapes (src/stacking.tests).
- **`--first`.** Tests check that the map and the list show that proposal first (src/leading.tests).
- **Finishing.** Debates of 3,000 points, in twelve awkward shapes, each have to be drawn within ten
  seconds (test/large.py). Outside the step that works out the statuses, any index or sum that the
  compiler can't prove safe is checked at run time.
