import ../made_up { draft_of }
import ../notation

fn sets(lists: List<List<Shaft>>) -> List<Set<Shaft>> { draft_of([], lists).lifts }

test "two treadles pressed together raise the shafts of both" {
  treadling = Treadling { tie_up: sets([[1, 3], [2, 3]]), presses: [[0], [0, 1], []] }
  expect treadling.lifts() == sets([[1, 3], [1, 2, 3], []])
  expect treadling.two_footed_picks() == 1
}

test "treadles are numbered in the order that they're first pressed" {
  expect Treadling.of([[7], [], [2], [7], [2, 4]], sets([[3], [], [1], [3], [1, 2]]))
    == Treadling { tie_up: sets([[3], [1], [1, 2]]), presses: [[0], [], [1], [0], [1, 2]] }
}

test "of two new treadles, the one with the lowest shaft that the other lacks comes first" {
  both: Press = each([0, 1], [1, 0])
  lifts = sets([[1, 2, 9, 10], [1, 10], [9, 2, 1]])
  expect Treadling.of([both, [0], [1]], lifts).tie_up == sets([[1, 2, 9], [1, 10]])
}

test "a tie-up and a treadling are written as a lift plan is, and read back" {
  treadling = Treadling { tie_up: sets([[3, 1], [2]]), presses: [[0], [1, 0], []] }
  text = notation.write_tie_up(treadling.tie_up) + notation.write_treadling(treadling.presses)
  expect text == """
    tieup: 1+3  # treadle 1
    tieup: 2    # treadle 2
    treadling: 1    # pick 1
    treadling: 1+2  # pick 2
    treadling: -    # pick 3

    """
  expect notation.parse("threading: 1\n{text}").lifts == treadling.lifts()
  expect notation.write_tie_up([]) == ""
}
