import test_tabs { css }
import ../rules/samples { over, transport }
import ../steps { choose, score, standings }

with test_tabs

test "the tipping points are listed, from the smallest move up" {
  expect choose().texts(css(".tips li")) == [
    "Quality down to 32%, from 35%: Train leads",
    "Cost up to 44%, from 40%: Van leads",
    "Speed up to 30%, from 25%: Train leads",
  ]
}

test "a leader that's only ahead so far has tipping points among the ranked options" {
  tab = choose()
  score(tab, "Train", [""])
  expect tab.texts(css(".tips b")) == ["Cost up to 44%", "Quality down to 30%"]
  expect tab.is_visible("Unranked options are left out.")
  score(tab, "Van", [""])
  expect tab.is_visible("There are no tipping points until two options are ranked.")
}

test "a tie has no tipping points" {
  var level = transport()
  level.remove_member(1)
  for (a, b) in [(0, 1), (0, 2), (1, 2)] { level.record(0, over(Size(a), Size(b), 1)) }
  tab = choose(level)
  score(tab, "Van", ["9", "3", "3"])
  score(tab, "Bike", ["3", "3", "9"])
  score(tab, "Train", ["4", "4", "4"])
  expect tab.texts(css(".tipping p"))
    == ["There are no tipping points while first place is shared."]
}

test "a move that only brings a tie isn't a tipping point" {
  tab = choose()
  for step in ["Set up", "Remove Bo", "Choose", "Remove Train"] { tab.click(step) }
  score(tab, "Van", ["8", "5", "5"])
  score(tab, "Bike", ["8", "5", "4"])
  expect standings(tab) == ["1 Van 68.0", "2 Bike 67.0"]
  expect tab.texts(css(".tipping p")) == ["No change to one weight puts another option ahead."]
}
