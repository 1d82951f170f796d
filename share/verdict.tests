import ./examples { accepting, numbered, somewhere, unlike_pairs }

test "a list that has used most of its allowance leaves hard claims untested, but not easy ones" {
  accepted = accepting(unlike_pairs())
  [hard, easy] = numbered([(22, 2, somewhere), (22, 300, somewhere)]) else never
  var allowance = Allowance { left: 10 * limit }
  expect [hard, hard, easy].map(link => Verdict.within(accepted, link, edit allowance).text)
    == ["Too tangled to test", "Open it to test it", "Fits the accepted claims"]
}
