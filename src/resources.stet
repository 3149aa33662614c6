// Reads the grippers and fixtures that a step's label claims in brackets.
import unicode
import ./grid { Cell }
import ./refusal { Place, Refusal }

pub type ResourceId = index of Resources.names

// Each resource goes by the first spelling of it in the chart.
pub type Resources { pub readonly names: List<Text>, by_key: Map<Text, ResourceId> }

pub fn Resources.new() -> Resources { Resources { names: [], by_key: Map() } }

// Returns what a label claims, each resource once. A slip in the brackets is refused, since a claim
// that was passed over could hide a collision.
pub fn Resources.claimed_in(edit self, label: [Cell]) -> List<ResourceId> {
  var claimed = Set<ResourceId>(), open_bracket: Place? = none, name_start = 0
  for at, cell in label {
    place = cell.place
    match punctuation_of(cell.symbol) {
      some(:open) => {
        if open_bracket is some(earlier) {
          fail Refusal { place: earlier, problem: :unpaired_bracket }
        }

        open_bracket = place
        name_start = at + 1
      }
      some(:comma) if open_bracket is not none => {
        claimed.add(@id_of(grid.text_of(label[name_start..at]), place))
        name_start = at + 1
      }
      some(:close) => {
        if open_bracket is none { fail Refusal { place, problem: :unpaired_bracket } }
        claimed.add(@id_of(grid.text_of(label[name_start..at]), place))
        open_bracket = none
      }
      some(:comma) | none => {}
    }
  }

  if open_bracket is some(place) { fail Refusal { place, problem: :unpaired_bracket } }
  claimed.keys()
}

type Punctuation = open | comma | close

table punctuation_of(symbol: Char) -> Punctuation? {
  '[' or '【'        => :open
  ',' or '、' or '､' => :comma
  ']' or '】'        => :close
  else               => none
}

fn Resources.id_of(edit self, name: Str, place: Place) -> ResourceId {
  key = key_of(name)
  if key.is_empty() { fail Refusal { place, problem: :missing_resource_name } }
  if @by_key.get(key) is some(known) { return known }

  @names.push(name)
  id = ResourceId.at(@names, @names.size - 1)
  @by_key[key] = id
  id
}

// Names are the same if they differ only in case, character width, spaces or invisible characters.
fn key_of(name: Str) -> Text {
  var key = ""
  for c in unicode.name_key(unicode.nfkc(name)).chars {
    if c != ' ' and not unicode.is_default_ignorable(c) { key.push_char(c) }
  }

  key
}
