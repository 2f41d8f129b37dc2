# Notes

## Rules that must always hold
1. An objection counts against a point only while the objection itself stands.
2. Joint reasons fail together if any one falls.
3. A circular dispute that nothing settles stays unresolved.
4. The same posts in any order give the same statuses, and the same map byte for byte.
5. Every point appears once, and no card or line hides it.
6. An objection to a connection ends on that connection's line, and joint reasons share one bracket.
7. Proposals are side by side in the top row, even one that supports others.
8. Any other point that directly supports two or more proposals, alone or as a joint reason, has one
   of those wholly to its left and another wholly to its right. That holds whatever they're named,
   and whatever else it supports or challenges.
9. No proposal comes between two that share a reason, unless shared reasons link it to them. A shared
   reason (rule 8) links all the proposals that it directly supports, and those that are linked,
   directly or through each other, sit together.
10. Commenting out a post's first line never gives its connections to another point, within the limits
    that README.md gives for comments.
11. Saving never destroys a debate, however it's written or encoded, unless the file also has the form
    of a saved list, as README.md describes.
12. Wrapping never loses or reorders a word. Each line of a card or the title reads as it would in a
    browser's paragraph with the same breaks, within the limit that README.md gives for override marks.
13. A map is never wider than `--width`, and never fits by shrinking, hiding or dropping anything.
14. A map has one least width, which may depend on `--first`. Every smaller width is refused with that
    number, and it and every larger one work. It's no more than each shaded column needs for one card
    across and its lines, and no more than the page that's drawn at that width.
15. The proposal that `--first` names is the leftmost on the map, with its shaded column, and the first
    in the list.
16. Neither `--width` nor `--first` changes a status, loses a point or a line, or breaks any of these
    rules. The proposals that `--first` doesn't name keep their order, except on a map where rule 9
    brings its linked ones ahead of the rest. Fitting keeps each point in its shaded column, and below
    whatever it bears on and was below before.
17. A `--width` that the map already fits, or a `--first` that names the proposal which already leads,
    gives the same output byte for byte.

## Other rules that a user would notice
- When a joint reason falls, the bracket fails, and its partners keep their own status.
- Proposals don't rule each other out unless one challenges another, so several can stand at once.
- As far as rule 9 allows, proposals that share the most points become neighbors, and ties in the
  layout go by name. In that count, a point that supports several proposals is shared by just the
  first and last of those by name.
- Any line break ends a line: LF, CR, CR LF, a vertical tab, a form feed, U+0085, U+2028 or U+2029.
- A comment's `#` has to be the first thing on its line, after any byte-order marks and then any
  spaces. Direction marks are all twelve of Unicode's, with those that embed, override and isolate.
- Several spaces in a row count as one. That's a no-break space only if they all are.
- Names match whatever their case. They hold letters, digits, `-` and `_`, and `with` isn't one.
- A connection that's stated twice, as by both of two joint reasons, counts once.
- A name that's unknown or used twice, a missing connection, a connection that both supports and
  challenges, and a debate with no points are all refused. Only one mistake is reported at a time.
- Only a point can be supported. A connection can only be challenged.
- Points that support only each other are unresolved, like any other circle.
- A point that rule 8 doesn't place, and that bears on several proposals, goes between them, even an
  objection. Points that lead to no proposal go at the right.
- A bracket may draw a member into another column than it would have alone, so long as rule 8 holds.
- The points of a circle share a row, apart from proposals, and their lines loop below the cards.
  With `--width`, they may take several rows, and so may the members of a bracket.
- A point that's level with what it bears on only because of a bracket may stay level with it when
  the map is stacked, or go below it, but never above.
- A stacked map is the shortest of those that were tried, and not always the shortest there could be.
  So more width can give a taller map, and sometimes a much taller one.
- The least width isn't always the least there could be. Very rarely, a larger width draws a page
  that's narrower than it.
- In a stacked column, short threads tend to come before long ones, whatever their order across the
  unstacked map. A row may be left part empty, so that a point's replies can come right below it.
- A width is written in digits, and has no upper limit. A bad option is reported before a mistake in
  the debate, that before a `--first` that names no proposal, and that before a width that's too small.
- Where the pluses of two brackets would overlap, the brackets take different heights.
- On a card, a bracket's names go in name order. More than three partners, or more than three names
  in one part of its target, become the first two and a count, as in `b + c and 2 others`.
- A ring marks the line that an objection challenges. In a tangle, another line may cross the diamond
  beside it, but never the ring.
- Only a line that would be shown out of order gets invisible direction marks, which are copied with
  its text. That includes one in which only a sign would move, as in `C++`.
- A file has a list's form if it's UTF-8 with LF line ends, and holds just headings and rows as the
  program words them, with or without a title. A map has the program's own opening and elements, with
  any sizes and styles, and no line that reads as a post.
- A file that can't be read to check its form is left alone, with exit 3.
- `-o /dev/stdout` or `/dev/stderr`, or a link to one, adds to a file that the stream is redirected
  to, unless that has a line that reads as a post.
