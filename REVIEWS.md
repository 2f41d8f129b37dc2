# Reviews

## 2027-01-08, of commit 81b34ae

### What was tried
- 9,000 random debates of up to 60 points, with brackets, circles and objections to connections, as
  a list and as a map, with `--first` and at several widths. A checker that shares nothing with the
  project's tests compared statuses, cards, lines, rings, the proposals' order, the least width and
  reordered posts. It found nothing.
- 23 large shapes, most of 3,000 points, each unstacked and at six widths. The slowest took 2.3 s.
- Odd names, control characters, markup and bad options. Latin, Georgian, Armenian and Arabic text,
  measured in Chromium, stayed inside its cards.
- Saving over debates, links and lists, and to a full disk. Files that were joined, doubled or cut
  short, and the program piped into itself.

No status was wrong for the posts as they were read, and nothing panicked.

### Bugs, worst first
1. **`-o` destroys a debate that's in another encoding, or has a slip in each post.** Given this
   ok.debate:

       proposal move: Move to the warehouse
       point rent: It costs less.
         supports move

   make move.debate in any of these ways, and run `argmap ok.debate -o move.debate`:

       iconv -t UTF-16 ok.debate > move.debate     # as Notepad's "Unicode" saves it
       printf 'proposal переезд: Переехать\n' | iconv -t CP1251 > move.debate
       printf 'proposal move:Move\npoint rent:It costs less.\n  supports move\n' > move.debate

   It should exit with 2 and keep the file, since saving never destroys a debate (NOTES.md, rule 11),
   "even one that isn't all UTF-8". It exits with 0, says nothing, and the debate is now an SVG. So
   is one whose posts all begin with `Proposal` or `Point`. NOTES.md's last line allows those slips,
   but rule 11 doesn't, and README.md promised "even one with mistakes".
2. **A point that leads to no proposal is drawn under SHARED.** This one is small.

       proposal a: A
       proposal b: B
       point x: X
         supports a
         supports b
         supports z with y
       point y: Y
       point z: Z

   `y` bears only on `z`, which bears on nothing. NOTES.md says that points which lead to no
   proposal go at the right. `z` does, but `y` is in the SHARED column between `a` and `b`.

### For the owner to decide
1. **Commenting out a mistyped first line gives its connections to the point above.** The program
   refuses `point damp walls: It is damp.`, so its author comments that line out:

       proposal move: Move
       point near: We are near the station.
       # point damp walls: It is damp.
         challenges move

   The result is `move: answered by near`, with exit 0. So it is with `# point damp:It is damp.` and
   `# Point damp: It is damp.` README.md says that such comments change nothing, but rule 10 says
   that this never happens. Should a comment that nearly reads as a post end the one above too?
2. **Joining files can lose a post and move its objection.** Say that one file ends in
   `point near: We are near the station.` with no line break, and the next is `point damp: It is damp.`
   and `challenges move`. Then `cat one two | argmap` has no `damp`, and says `move: answered by near`,
   with exit 0. That's so even if the second file begins with a byte-order mark, which shows where
   the join is. Should a mark in the middle of a line be refused, or end the line?
3. **A stacked line can cross the page twice to reach the card above it.** Take ten points, n0, n3
   and so on to n27, each challenged by the next two, at `--width 1920`. n10 is two rows below n9, at
   the right, and its line goes 1,360 pixels to the left edge and 1,580 back. Is that near enough to
   follow a thread?
4. **More width can give a much taller map.** NOTES.md says "slightly". In the worst of 200 random
   trees, one of 40 points, the map was 975 pixels tall at `--width 2600`, and 1,281 at 2640.
5. **A colon and a space inside an author end the heading.** `point b by Ana (re: rent): Too dear`
   gets the author `Ana (re` and the text `rent): Too dear`, with no warning.
