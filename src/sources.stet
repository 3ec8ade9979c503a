// Lists of the names of sources. A value keeps its list sorted, with no repeats.
import ./refusal { Refusal }

internal spec fn have_same_names(a: [Text], b: [Text]) -> Bool {
  every name: Text { a.has(name) == b.has(name) }
}

// Whether the names are sorted, with no repeats.
internal fn are_in_order(names: [Text]) -> Bool {
  claim result == every later in 0..names.size {
    every earlier in 0..later { names[earlier] < names[later] }
  }

  every next in 1..names.size { names[next - 1] < names[next] }
}

// Returns the names in order, with no repeats.
internal fn distinct_sources(names: [Text]) -> List<Text> {
  claim have_same_names(result, names) and are_in_order(result)

  Set.of(names).keys().sorted()
}

// Returns the names that come more than once, in the order that they're first repeated.
internal fn repeated(names: [Text]) -> Set<Text> {
  claim every name: Text { result.has(name) == (names.count_of(name) > 1) }

  var seen = Set<Text>(), again = Set<Text>()
  for at, name in names {
    invariant every other: Text {
      seen.has(other) == (names[..at].count_of(other) > 0)
        and again.has(other) == (names[..at].count_of(other) > 1)
    }

    if seen.has(name) { again.add(name) } else { seen.add(name) }
  }

  again
}

// Returns the names that are in one list and not in the other.
internal fn unmatched(a: [Text], b: [Text]) -> List<Text> {
  in_both = Set.of(a).intersection(Set.of(b))
  (a + b).filter(name => not in_both.has(name)).sorted()
}

// If a source were on only one side, all of its amount would look like a change over time.
internal fn refuse_different_sources(a: [Text], b: [Text]) fails Refusal {
  if a != b { fail :different_sources(unmatched(a, b)) }
}

internal proof fn names_in_order_are_distinct(names: [Text]) {
  require are_in_order(names)
  claim every name: Text { names.count_of(name) <= 1 }

  if names.size > 0 { names_in_order_are_distinct(names[..names.size - 1]) }
}
