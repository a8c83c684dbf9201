// Writes generated voyages as JSON, and reads them back with their amounts spelled in other ways.
import json
import ../general_average { NothingSaved, Statement, Voyage, adjust }
import ./model { Story }

test "nothing is lost in reading a voyage or in writing its statement as JSON" (story: Story) {
  voyage = story.voyage()
  expect Voyage.from_json(json.encode(voyage)) == voyage
  statement = adjust(voyage) catch NothingSaved(_) { return }
  expect json.decode_strict<Statement>(statement.json()) == statement
}

// The path of every number in the JSON, in the order that they're written.
fn number_paths(node: json.Node) -> List<Text> {
  match node.value() {
    :number(_) => [node.error("is a number").path]
    :list(items) => items.list().flat_map(item => number_paths(item))
    :object(members) => members.list().flat_map(member => number_paths(member.value))
    else => []
  }
}

// Every number in a voyage is an amount, and nothing else in a story has a point. So this finds any
// amount that's added later, too.
test "any amount is read by its value, unless it has just three digits after its point" (
  story: Story,
  pick: u8,
  is_quoted: Bool,
) {
  voyage = story.voyage()
  source = json.encode(voyage)
  paths = number_paths(json.parse(source).root())
  points = List.filled_by(source.size, i => Int(i)).filter(i => source[i] == '.')
  expect points.size == paths.size

  at = Int(pick) % points.size
  start = 1 + (source[..points[at]].find_last(':') else panic("an amount follows its name"))
  end = points[at] + 3
  quote = if is_quoted { `"` } else { "" }
  before = "{source[..start]}{quote}{source[start..end]}"
  after = "{quote}{source[end..]}"
  for zeros in ["", "00", "000"] { expect Voyage.from_json(before + zeros + after) == voyage }

  ambiguous = before + "0" + after
  expect ("{Voyage.from_json(ambiguous).name} was accepted" catch e { e.path }) == paths[at]
  expect ("{json.decode<Voyage>(ambiguous).name} was accepted" catch e { e.path }) == paths[at]
}
