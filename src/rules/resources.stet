// Says which names can't be a resource's, as README.md describes it.
part of resources

pub spec fn is_bad_name(key: Str, problem: Problem) -> Bool {
  match problem {
    :missing_resource_name => key.is_empty()
    :ditto_in_name => not is_ditto(key) and (key.contains("\u{3003}") or key.contains("同上"))
    else => false
  }
}
