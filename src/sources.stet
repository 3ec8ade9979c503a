// Lists of the names of sources.

// Returns the names in order, with no repeats.
internal fn distinct_sources(names: [Text]) -> List<Text> {
  claim every name: Text { result.has(name) == names.has(name) }

  Set.of(names).keys().sorted()
}
