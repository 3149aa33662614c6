// Keeps the table of the grippers and fixtures that a chart names.
part rules/resources

import ./names { Name, holds_ditto, is_ditto }
import ./refusal { Place, Problem, Refusal }

pub type ResourceId = index of Resources.names

// Each resource goes by the first spelling of it in the chart.
pub type Resources { pub readonly names: List<Text>, pub readonly by_key: Map<Text, ResourceId> }
  // Names with different keys are never one resource.
  claim every key, id in @by_key {
    Int(id) < @names.size
      and every other_key, other_id in @by_key { (id == other_id) == (key == other_key) }
  }

  // A ditto is never a resource, and nor is a name with the ditto mark or 同上 in it.
  claim every key, _ in @by_key {
    not is_ditto(key) and not key.contains("\u{3003}") and not key.contains("同上")
  }

  claim every key, _ in @by_key { not key.is_empty() }

pub fn Resources.new() -> Resources { Resources { names: [], by_key: Map() } }

// Returns a name's resource, which is added if it's new. A bad name is refused at `place`.
pub fn Resources.id_of(edit self, name: Name, place: Place) -> ResourceId {
  proved require not is_ditto(name.key)
  claim if fails reason {
    reason.place == place and is_bad_name(name.key, reason.problem)
  }

  if @by_key.get(name.key) is some(known) { return known }

  // Only a new name needs checking, since a bad one never gets into the table.
  if name.key.is_empty() { fail Refusal { place, problem: :missing_resource_name } }
  if holds_ditto(name.key) { fail Refusal { place, problem: :ditto_in_name } }

  @names.push(name.spelling)
  id = ResourceId.at(@names, @names.size - 1)
  @by_key[name.key] = id
  id
}
