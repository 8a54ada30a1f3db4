import ./samples { playbook_of, term, together }

test "a package's risk is its positions' points plus its penalties" {
  playbook = playbook_of(
    [[0, 3, 6], [1, 2], [0, 5]],
    [together([term(0, 1), term(1, 1)], 10), together([term(0, 2), term(1, 1), term(2, 1)], 100)],
  )
  expect playbook.risk(playbook.preferred_package()) == 1
  expect playbook.risk([2, 0, 1]) == 12
  expect playbook.risk([1, 1, 0]) == 15
  expect playbook.risk([1, 1, 1]) == 20
  expect playbook.risk([2, 1, 1]) == 123
}

test "conceding more than a combination names doesn't escape its penalty" {
  playbook = playbook_of([[0, 1, 1], [0, 1]], [together([term(0, 1), term(1, 1)], 10)])
  expect playbook.risk([2, 1]) == 12
}
