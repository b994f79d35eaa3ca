import ./trace { Cause, Change }

const sample = Preview {
  bad: Mention { id: 2, headline: "#2 bad\n" },
  dependents: [(Mention { id: 3, headline: "#3 reader\n" }, Cause { key: "a", writer: 2 })],
  survivors: [(Mention { id: 4, headline: "#4 writer\n" }, ["b", "c"])],
  changes: Map.of_pairs([("a", Change { from: :number(2), to: :absent })]),
}

test "a code is the first 64 bits of the SHA-256 of all that the preview shows" {
  expect findings(sample, :full) == """
    To undo: #2 bad

    Dependent transactions, which would have to be entered again: 1
      #3 reader
        read a from #2

    Later transactions that overwrote a tainted record, and stay: 1
      #4 writer
        overwrote b, c

    Records that would change: 1
      a: 2 -> absent

    """

  // Another implementation of SHA-256 gave this for the text above.
  expect code_of(sample) == "e36583bd0e269291"
}
