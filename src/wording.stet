// The parts that the texts of all values share.

// Ends a value's text with its sources, and any reason not to take it at face value.
internal fn sources_and_caveats(
  sources: [Text],
  is_estimated: Bool,
  has_gaps: Bool = false,
) -> Text {
  names = if sources.is_empty() { "no source" } else { sources.join(", ") }
  "from {names}{caveats(is_estimated, has_gaps)}"
}

table caveats(is_estimated: Bool, has_gaps: Bool) -> Str {
  false | false => ""
  true  | false => " (estimated)"
  false | true  => " (with gaps)"
  true  | true  => " (estimated, with gaps)"
}
