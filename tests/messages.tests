import maxflow { ChangeError, Flaw, NetworkError, SolveError, SubsetError }

test "a failure's message names what's at fault" {
  expect "{NetworkError<Text>.negative_capacity(3)}" == "edge 3 has a negative capacity"
  expect "{NetworkError<Text>.source_is_sink("lake")}" == "lake is both a source and a sink"
  expect "{SolveError.unbounded([2, 0])}" == "nothing limits the flow along edges [2, 0]"
  expect "{Flaw<Text>.unbalanced("pump")}" == "what enters pump isn't what leaves it"
  expect "{SubsetError<Text>.unknown_item("brige")}" == "brige is needed, but isn't an item"
  expect "{SubsetError<Text>.not_an_item("tower")}"
    == "tower is required or ruled out, but isn't an item"
  expect "{SubsetError<Text>.in_both_lists("folly")}" == "folly is both required and ruled out"
  expect "{SubsetError<Text>.needs_ruled_out("mill", "bridge")}"
    == "mill is required, but needs bridge, which is ruled out"
  expect "{SubsetError<Text>.too_costly}" == "the best subset's value is too far below 0 for an Int"

  refusal = ChangeError { position: 1, mistake: :unknown_edge }
  expect "{refusal}" == "change 1 names no edge"
}
