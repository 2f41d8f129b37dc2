// Checks maps whose first proposal was chosen. Each is read back from its SVG, and compared with
// the debate's usual map.
import ./fitting { Page }
import ./map_rules
import ./samples { Sample }
import ./svg { map_of }

fn top_row(sample: Sample, page: Page) -> List<Text> {
  Set.of(sample.proposals).keys().sorted_by(name => page.cards[name].area.left)
}

// Returns the proposal whose shaded column this point is in.
fn column_owner(sample: Sample, page: Page, name: Str) -> Text? {
  sample.proposals.first_where(proposal => page.cards[proposal].lane == page.cards[name].lane)
}

// The others follow in their usual order, unless that parts proposals that shared reasons link.
fn expected_row(sample: Sample, usual: [Text], first: Text) -> List<Text> {
  plain: List<Text> = [first] + usual.filter(name => name != first)
  linked = sample.linked_proposals(first)
  if plain[..linked.size].all(name => linked.has(name)) { return plain }
  plain.filter(name => linked.has(name)) + plain.filter(name => not linked.has(name))
}

// Tries each proposal as the first.
pub fn check_each(sample: Sample) {
  usual_source = map_of(sample.text())
  usual = Page.of(usual_source)
  usual_row = top_row(sample, usual)
  for place, first in usual_row {
    source = map_of(sample.text(), first: first)
    map_rules.check(Sample { ..sample, first }, source)
    expect (source == usual_source) == (place == 0)

    page = Page.of(source)
    expect top_row(sample, page) == expected_row(sample, usual_row, first)
    for name in sample.names {
      expect column_owner(sample, page, name) == column_owner(sample, usual, name)
    }
  }
}
