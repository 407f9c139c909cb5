import test_tabs { css }
import ../steps { choose, score, standings, tied_options }

with test_tabs

test "the tipping points are listed, from the smallest move up" {
  expect choose().texts(css(".tips li")) == [
    "Quality down to 32%, from 35%: Train leads",
    "Cost up to 44%, from 40%: Van leads",
    "Speed up to 30%, from 25%: Train leads",
  ]
}

test "a leader that's only ahead so far has tipping points among the ranked options" {
  tab = choose()
  score(tab, "Train", [""])
  expect tab.texts(css(".tips b")) == ["Cost up to 44%", "Quality down to 30%"]
  expect tab.is_visible("Unranked options are left out.")
  score(tab, "Van", [""])
  expect tab.is_visible("There are no tipping points until two options are ranked.")
}

test "a tie has no tipping points" {
  tab = tied_options()
  expect tab.texts(css(".tipping p"))
    == ["There are no tipping points while first place is shared."]
}

test "a move that only brings a tie isn't a tipping point" {
  tab = choose()
  for step in ["Set up", "Remove Bo", "Choose", "Remove Train"] { tab.click(step) }
  score(tab, "Van", ["8", "5", "5"])
  score(tab, "Bike", ["8", "5", "4"])
  expect standings(tab) == ["1 Van 68.0", "2 Bike 67.0"]
  expect tab.texts(css(".tipping p")) == ["No change to one weight puts another option ahead."]
}
