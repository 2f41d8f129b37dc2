// Names points and brackets briefly enough for a card's small print.
import ./debate { Debate }

fn shorten(count: Size, separator: Str, name_at: fn(Size) -> Text) -> Text {
  if count <= 3 {
    List.filled_by(count, at => name_at(at)).join(separator)
  } else {
    "{name_at(0)}{separator}{name_at(1)} and {count - 2} others"
  }
}

pub fn list_briefly(names: [Text]) -> Text { shorten(names.size, ", ", at => names[at]) }

// For each point, the brackets that it's in, as its own post would write them.
pub fn memberships(debate: Debate) -> List<List<Text>> {
  var written = List.filled(debate.points.size, List<Text>())
  for id, connection in debate.connections {
    members = connection.sources
    if members.size < 2 { continue }
    target = debate.chain_of(id)[1..]
      .map(group => shorten(group.size, " + ", at => debate.points[group[at]].name))
      .join(" -> ")

    // A bracket may have thousands of members, so this doesn't list the partners of each.
    for own, member in members {
      partners = shorten(members.size - 1, " + ", at => {
        debate.points[members[if at < own { at } else { at + 1 }]].name
      })

      written[member].push("{connection.stance.name} {target} with {partners}")
    }
  }

  written
}
