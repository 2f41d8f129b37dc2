// The tests that the order of posting changes no map and no list.
import server/scenarios { run_command }
import ./fitting
import ./main { saved_map, with_tool }
import ./map_rules
import ./samples { Move, Name, Sample }
import ./svg { map_of }

fn check_any_order(sample: Sample, seed: u32) {
  reposted = sample.reposted(seed)
  map = saved_map(reposted)
  map_rules.check(sample, map)
  expect map == saved_map(sample.text())

  statuses = sample.expected_statuses()
  expected = statuses.map((name, status) => {
    status.pad_end(12)
      + name
      + if sample.expected_note(statuses, name) is some(why) { ": {why}" } else { "" }
  })

  // This leaves out the title, and the heading of each section.
  sections = run_command("--text", input: reposted).stdout.split_text("\n\n").list()
  expect sections.flat_map(section => section.lines()[1..].map(line => "{line}")).sorted()
    == expected.sorted()
}

test "a small debate gives one map and the model's list, in any order" (
  proposals: List<Name>,
  moves: List<Move>,
  seed: u32,
) with scenarios {
  with_tool(() => check_any_order(Sample.of(proposals, moves).worded(seed), seed))
}

test "a deep debate gives one map and the model's list, in any order" (seed: u32) with scenarios {
  with_tool(() => check_any_order(Sample.deep(seed).worded(seed), seed))
}

test "the same posts in any order give the same fitted map" (seed: u32, spare: u8) {
  sample = Sample.deep(seed)
  width = fitting.least_width(sample.text()) + 4 * Int(spare)
  expect map_of(sample.reposted(seed), width) == map_of(sample.text(), width)
}

test "the same posts in any order give the same map for a first proposal" (seed: u32, choice: u32) {
  sample = Sample.weighing(seed).with_any_first(choice)
  expect map_of(sample.reposted(seed), first: sample.first)
    == map_of(sample.text(), first: sample.first)
}
