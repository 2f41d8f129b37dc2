// These tests of `-o` run the real main on a simulated machine.
import random
import server/scenarios {
  CommandResult, check_all_or_nothing, read_file, read_file_bytes, run_command, write_file,
}
import ./fitting
import ./main { lease, lease_report, old_list, refusal, with_tool }
import ./samples { Move, Name, Sample, typefaces }

with scenarios

pub fn sparing(file: Str) -> CommandResult {
  refusal(2, "the output would overwrite '{file}', which isn't a saved map or list")
}

// With no options, it's a map that would be saved.
fn check_spared(written: [u8], options: Str = "--text") {
  write_file("team.debate", written)
  run = run_command("in -o team.debate {options}")
  expect read_file_bytes("team.debate") == written and run == sparing("team.debate")
}

fn check_replaced(written: Str) {
  write_file("saved", written)
  expect run_command("in --text -o saved") == CommandResult {}
  expect read_file("saved") == lease_report
}

// Returns each kind of file that the program saves for this debate.
fn outputs_for(sample: Sample) -> List<Text> {
  ["", "--width {fitting.least_width(sample.text())}", "--text"].map(
    options => run_command(options, input: sample.text()).stdout
  )
}

fn as_utf16(text: Str) -> List<u8> {
  var encoded = List<u8>()
  for unit in "\u{feff}{text}".to_utf16() { encoded.put_le16(unit) }
  encoded
}

test "saves what it would have printed" {
  with_tool(() => {
    expect run_command("in -o old") == CommandResult {}
    map = run_command("in").stdout
    expect map.starts_with("<svg") and read_file("old") == map
  })
}

test "whatever fails, the saved file is the old one or the new one" {
  with_tool(() => check_all_or_nothing("in -o old"))
}

test "a run that's refused leaves every file alone" {
  with_tool(() => {
    expect run_command("-o old", input: "point a: A\nsupports b")
      == refusal(1, "line 2: no point is named 'b'")
    expect run_command("-o old", input: "# Nothing yet") == refusal(1, "the debate has no points")
    expect run_command("x -o old") == refusal(2, "\"x\": no such file or folder")
    expect run_command("in -o ./in") == sparing("./in")
    expect run_command("in -o x/y").exit_code == 3
    expect read_file("in") == lease and read_file("old") == old_list
  })
}

test "an empty file or an earlier list is replaced" {
  with_tool(() => check_replaced(each("", old_list)))
}

test "whatever the program saved is replaced" (
  proposals: List<Name>,
  moves: List<Move>,
  seed: u32,
) {
  with_tool(() => {
    for sample in [Sample.of(proposals, moves), Sample.deep(seed).worded(seed)] {
      for output in outputs_for(sample) { check_replaced(output) }
    }
  })
}

// The runs put each of a map and a list over each.
test "a saved map or list is replaced, even if its title reads as a post" (seed: u32) {
  untitled = Sample.deep(seed)
  inputs: List<Text> = [
    "title: proposal a: Yes or no?\nproposal a: Yes",
    Sample { ..untitled, title: untitled.posts()[0][0] }.text(),
  ]

  with_tool(() => {
    for input in inputs {
      for options in ["", "", " --text", " --text", ""] {
        expect run_command("-o old{options}", input: input) == CommandResult {}
      }
    }
  })
}

test "one post, a blank line and an untitled list count as a list" {
  with_tool(() => check_replaced("proposal a: Yes or no?\n\nProposals\nstanding    a\n"))
}

test "a list is replaced even if its points are named like the words of a note" {
  names: List<Text> = ["a", "and", "by", "others"]
  partners = each("", " with a + and + others")
  points = names.map(name => "point {name}: T\n  challenges x{partners}\n")
  with_tool(() => {
    run = run_command("--text", input: "point x: X\n{points.join("")}")
    expect run.exit_code == 0
    check_replaced(run.stdout)
  })
}

const move_debate =
  "proposal move: Move to the warehouse\npoint rent: It costs less.\n  supports move\n"

test "another debate is spared, even one in which no post can be read" {
  files: List<List<u8>> = [
    concat(["proposal move: Move to the warehouse\n"]),
    concat(["Proposal move: Move\npoint rent:It costs less.\n  supports move\n"]),
    concat([
      "title: Should we stay?\n# proposal stay: Stay and refit\n",
      "# point near: We are near the station.\n#   supports stay\n",
    ]),
    concat([move_debate.lines().map(line => "> {line}\n").join("")]),
    as_utf16(move_debate),
    // This is "да: Да" in CP1251.
    concat(["proposal ", [0xe4, 0xe0], ": ", [0xc4, 0xe0], "\n"]),
  ]

  with_tool(() => check_spared(files[each(0..files.size)], each("", "--text")))
}

// What may come before and after each line of a debate, and hide its posts.
const disguises: List<(Text, Text)> = [
  ("", "\n"),
  ("# ", "\n"),
  ("> ", "\r\n"),
  ("\u{200f}", "\u{2028}"),
  ("<p>", "</p>\n"),
  ("<!-- ", " -->\n"),
  ("standing    ", "\n"),
  ("answered    a: ", "\n"),
  ("", "\n\n"),
]

test "a debate is never replaced, however it's written, even inside a map or a list" (seed: u32) {
  sample = Sample.deep(seed).worded(seed)
  var rng = random.new(seed)
  with_tool(() => {
    outputs = outputs_for(sample)
    for (before, after) in disguises {
      written = sample.text().lines().map(line => "{before}{line}{after}").join("")
      check_spared(written)
      check_spared(as_utf16(written))

      lines = outputs[rng.below(outputs.size)].lines().map(line => "{line}\n")
      for at in [0, rng.below(lines.size), lines.size] {
        check_spared(lines[..at].join("") + written + lines[at..].join(""))
      }
    }
  })
}

// How the posts in a file can reach the program.
type Route = named | piped | reordered | with_more_posts | mistake_left_out

test "a file that the posts came from is never replaced" (seed: u32) {
  with_tool(() => {
    sample = Sample.deep(seed).worded(seed)
    for route in Route.all {
      written = if route == :mistake_left_out { "oops\n{sample.text()}" } else { sample.text() }
      write_file("team", written)
      run = match route {
        :named => run_command("team -o team")
        :piped | :mistake_left_out => run_command("-o team", input: sample.text())
        :reordered => run_command("-o team", input: sample.reposted(seed))
        :with_more_posts => run_command("-o team", input: "{typefaces}{written}")
      }

      expect run == sparing("team")
      expect read_file("team") == written
    }
  })
}

test "a file with any one post is never replaced, whatever else it holds" (
  seed: u32,
  junk: List<u8>,
) {
  post = Sample.deep(seed).worded(seed).posts()[1][0]
  files: List<List<u8>> = [
    concat([post]),
    concat([junk, "\n\t{post}\r\n", junk]),
    concat(["oops\u{2028}\u{feff}{post}\nsupports nobody\n"]),
    // This ends in an é that was saved as Latin-1.
    concat([post, [0xe9]]),
    concat(["<svg>\n{post}\n</svg>\n"]),
    // These are nearly lists, with the post where a title would be or further down.
    concat(["{post}\n\n"]),
    concat(["{post}\n\nProposals\n"]),
    concat(["{post}\n\nPoints\nstanding room only\n"]),
    concat(["{post}\n\nLater\nstanding    a\n"]),
    concat(["{post}\nsupports a\n\nProposals\nstanding    a\n"]),
    concat(["title: T\u{2028}{post}\n\nProposals\nstanding    a\n"]),
    concat(["{post}\n\nProposals\nstanding    a\nsupports a\n"]),
    concat(["{post}\n\n{lease_report}"]),
    concat(["{lease_report}{post}\n"]),
  ]

  with_tool(() => {
    for written in files { check_spared(written, "") }
  })
}

test "a file with no post is spared too, even if it's nearly a map or a list" {
  with_tool(() => {
    map = run_command("in").stdout
    files: List<Text> = [
      "\n",
      "title: T\n",
      "# point a: A\n",
      "point of order: no\n",
      "supports a\n",
      "<svg xmlns='http://www.w3.org/2000/svg' width='9'>\n<circle r='4'/>\n</svg>\n",
      map.trim_suffix("</svg>\n"),
      map + map,
      "Points\n",
      "Points\nstanding    room only\n",
      "Proposals\nstanding    move\n\nAna will call the landlord.\n",
      old_list.replace("answered by damp", "ask Ana"),
      "# point a: A\r# point b: B\n\n{old_list}",
    ]

    for written in files { check_spared(written) }
  })
}

test "no file of other bytes is replaced" (first: u8, rest: List<u8>) {
  with_tool(() => check_spared(concat([[first], rest])))
}
