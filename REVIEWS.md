# Reviews

## 2027-01-08, of commit 81b34ae

### What was tried
- 9,000 random debates of up to 60 points, with brackets, circles and objections to connections, as
  a list and as a map, with `--first` and at several widths. A checker that shares nothing with the
  project's tests compared statuses, cards, lines, rings, the proposals' order, the least width and
  reordered posts. It found nothing.
- 23 large shapes, most of 3,000 points, each unstacked and at six widths. The slowest took 2.3 s.
- Odd names, control characters, markup and bad options. Latin, Georgian, Armenian and Arabic text,
  measured in Chromium, stayed inside its cards.
- Saving over debates, links and lists, and to a full disk. Files that were joined, doubled or cut
  short, and the program piped into itself.

No status was wrong for the posts as they were read, and nothing panicked.

### Bugs, worst first
1. **`-o` destroys a debate that's in another encoding, or has a slip in each post.** Given this
   ok.debate:

       proposal move: Move to the warehouse
       point rent: It costs less.
         supports move

   make move.debate in any of these ways, and run `argmap ok.debate -o move.debate`:

       iconv -t UTF-16 ok.debate > move.debate     # as Notepad's "Unicode" saves it
       printf 'proposal переезд: Переехать\n' | iconv -t CP1251 > move.debate
       printf 'proposal move:Move\npoint rent:It costs less.\n  supports move\n' > move.debate

   It should exit with 2 and keep the file, since saving never destroys a debate (NOTES.md, rule 11),
   "even one that isn't all UTF-8". It exits with 0, says nothing, and the debate is now an SVG. So
   is one whose posts all begin with `Proposal` or `Point`. NOTES.md's last line allows those slips,
   but rule 11 doesn't, and README.md promised "even one with mistakes".
2. **A point that leads to no proposal is drawn under SHARED.** This one is small.

       proposal a: A
       proposal b: B
       point x: X
         supports a
         supports b
         supports z with y
       point y: Y
       point z: Z

   `y` bears only on `z`, which bears on nothing. NOTES.md says that points which lead to no
   proposal go at the right. `z` does, but `y` is in the SHARED column between `a` and `b`.

### For the owner to decide
1. **Commenting out a mistyped first line gives its connections to the point above.** The program
   refuses `point damp walls: It is damp.`, so its author comments that line out:

       proposal move: Move
       point near: We are near the station.
       # point damp walls: It is damp.
         challenges move

   The result is `move: answered by near`, with exit 0. So it is with `# point damp:It is damp.` and
   `# Point damp: It is damp.` README.md says that such comments change nothing, but rule 10 says
   that this never happens. Should a comment that nearly reads as a post end the one above too?
2. **Joining files can lose a post and move its objection.** Say that one file ends in
   `point near: We are near the station.` with no line break, and the next is `point damp: It is damp.`
   and `challenges move`. Then `cat one two | argmap` has no `damp`, and says `move: answered by near`,
   with exit 0. That's so even if the second file begins with a byte-order mark, which shows where
   the join is. Should a mark in the middle of a line be refused, or end the line?
3. **A stacked line can cross the page twice to reach the card above it.** Take ten points, n0, n3
   and so on to n27, each challenged by the next two, at `--width 1920`. n10 is two rows below n9, at
   the right, and its line goes 1,360 pixels to the left edge and 1,580 back. Is that near enough to
   follow a thread?
4. **More width can give a much taller map.** NOTES.md says "slightly". In the worst of 200 random
   trees, one of 40 points, the map was 975 pixels tall at `--width 2600`, and 1,281 at 2640.
5. **A colon and a space inside an author end the heading.** `point b by Ana (re: rent): Too dear`
   gets the author `Ana (re` and the text `rent): Too dear`, with no warning.

## 2027-01-08, a second review, of commit b75b3a9

The code is the same as in the review above, so all that it found is still open.

### What was tried
- 4,000 random debates of up to 94 points, each unstacked and at up to eleven widths, against rules
  that the review above doesn't list: each point's column, that it keeps that column and stays below
  what it bears on (rule 14), and that no line doubles back or runs along its own bracket. Those and
  19,000 smaller ones were searched for a page that's narrower than its least width.
- Maps in Chromium, with mixed directions, long links, emoji and no-break spaces.
- Names in Turkish, German, Greek and Persian. Repeated options, and file names that aren't UTF-8.
- Named pipes, closed streams, `/dev/stdout`, dangling links, file modes and a limit on file size.
- A chain of 100,000 points, 30,000 objections to one, objections to connections 500 deep, 150 points
  that all challenge each other, and 2 MB of text on one card. The slowest took 3 s.

Nothing panicked, and rule 14 always held. Files that can't be read are still untried, since the
review ran as root.

### Bugs, worst first
1. **A width is refused although the program's own map fits it.**

       proposal a: A
       proposal b: B
       point p: P
         supports b
         challenges a
       point q: Q
         supports p
         supports a
       point r: R
         challenges p
         challenges q
       point y: Y
       point z: Z

   `--width 1208` should work. The least width is no more than each column needs for one card and
   its lines (rule 16), and README.md's figures give 68 + 2 × 320 + 2 × 240 + 20 = 1,208. It exits
   with 2 and `this map needs a width of at least 1228`. Yet `--width 1228` draws a page that's
   1,208 wide, with each column one card across. This happened in 130 of the 4,000 debates, many of
   which were tangled, and in 17 of 15,000 small ones with no circles. The most seen was 60 pixels.
2. **Wrapping can swap words in a card that's set from the right.**

       point d: نحتاج إلى Office 365 Business

   The card should read `Office`, and then `365 Business`, as Chromium shows that sentence in an HTML
   paragraph with the same break. In the map, Chromium shows `Office`, and then `Business 365`. So
   too, `about 3,000 euros a year, says the engineer` inside an Arabic point had the line
   `euros a year, says 3,000`. Both times, a line began with a number from the middle of a Latin phrase.
3. **A point that bears on two proposals is drawn in the column of one.** This one is small, and is
   akin to bug 2 above.

       proposal a: A
       proposal b: B
       point x: X
         supports a
         supports b with y
       point y: Y
         supports x

   `y` supports `b`, and `a` through `x`, so NOTES.md puts it between them. It's in `b`'s column. If
   `x` and `y` each support `b` alone, with no bracket, `y` does go under SHARED.

### For the owner to decide
1. **`-o` replaces a debate whose posts are all commented out,** with exit 0, even if its `title:`
   line is still there. So it does one that's quoted from a mail, with `> ` before each line.
   NOTES.md's last line allows that, but the words are lost. Should it replace only a map or a list?
2. **A remark before a commented-out post gives its connections to the point above.** Put
   `# withdrawn: point damp: It is damp.` in the example of decision 1 above, and `move` is again
   `answered by near`, with exit 0. So it is with an invisible right-to-left mark (U+200F) after the
   `#`, where the line looks just like one that README.md says ends the post.
3. **A no-break space doesn't hold.** `The warehouse costs us 10 000 € a year less.`, with U+00A0 in
   the amount, is wrapped as `The warehouse costs us 10` and `000 € a year less.` So is U+202F.
4. **Turkish names don't match in every case.** `--first IŞIK` doesn't find `ışık`, nor
   `supports izmir` a proposal `İzmir`. A Persian name with a zero-width non-joiner is refused too.
   Each of these gives a message, and no wrong answer.
