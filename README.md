# Team Argument Map

`argmap` lays out a written debate as an SVG, and shows which points still stand once the replies
are taken into account. Proposals go side by side, with shared reasons between them. Joint reasons
get a bracket, and an objection to a connection ends on that connection's line.

    stet build -o tmp/argmap                          # builds it
    tmp/argmap examples/showcase.debate -o tmp/map.svg
    tmp/argmap examples/showcase.debate --text        # lists the statuses instead

It reads standard input if there's no file, and prints if there's no `-o`. It exits with 1 for a
mistake in the debate, with 2 for a wrong option or input that it can't read, and with 3 if it can't
write the output.

## Writing a debate

    title: Should we move?

    proposal move by Ana: Move to the canal warehouse
    proposal stay by Kenji: Stay and refit

    point rent by Ana: The warehouse costs a third less.
      supports move with lease
    point lease: We can end our lease in June.
    point heating by Kenji: Heating it would eat the saving.
      challenges rent + lease -> move
    point loan by Noor: The bank will lend for either.
      supports move
      supports stay

Each point takes one line: `proposal` or `point`, a one-word name, `by` and an author if you like,
a colon, and its text. The lines below it say what it bears on. Posts can come in any order, and a
line that begins with `#` is a comment.

| Below a point | It means |
|-|-|
| `supports x` | It's a reason for x. |
| `challenges x` | It's an objection to x. |
| `supports x with a + b` | It only works together with a and b. An objection can have `with` too. |
| `challenges a -> x` | Even if a is true, it doesn't bear on x. For a bracket, name it all: `a + b -> x`. |
| `challenges c -> a -> x` | It disputes the connection from c to `a -> x`, and so on to any depth. |

## What stands

- A point is **answered** if an objection to it holds, or if it was given reasons and all have failed.
- It's **standing** if every objection has failed, and one of its reasons holds, if it was given any.
- Otherwise it's **unresolved**: it's in a circle that nothing settles, or it depends on one.
- A reason or an objection holds if all of its points stand and every objection to its connection
  has failed. It fails if any one of its points is answered, or if such an objection holds.

A card says why it doesn't stand, and so does a line if you hover over it.

## What's proved, and what's tested

Proved, for any debate once it has been read:
- Every point and connection gets exactly the status that the rules above give it. So an objection
  counts only while it stands, and joint reasons fail together.

Proved of the step that works out the statuses:
- It never takes a side in a circle. It decides only what every consistent reading agrees on.
- The order of the points and connections changes no status.
- Nothing is answered unless there's an objection somewhere.

Only tested:
- Reading the text and joining its posts into connections. Generated debates are shuffled and
  compared with a separate model of the rules.
- The picture: each point appears once with its status, no card or line covers a card, no two lines
  merge, each line ends where it should, and a shared reason lies between the proposals that it
  supports, whatever else it challenges.
- The notes that say why.
- That the program finishes. It's run on debates of 3,000 points in eight awkward shapes.

Text is wrapped by Helvetica's widths, which Arial shares. Other scripts get a roomy estimate.
