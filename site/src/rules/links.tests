import ./example
import ./samples { committee, over }

expect read(write(example.office())) == example.office()

test "a link that's cut short, or breaks a rule, isn't read" {
  whole = write(example.office())
  expect read(whole[..whole.size - 8]) is none
  text = `{"title":"","priorities":["a","b"],"members":[["m",[[0,1,2,true]]]]}`
  expect read(codec.base64_url(text))?.members[0].answers[0].is_confirmed == true
  for (good, bad) in [("0,1,2", "0,2,2"), ("0,1,2", "1,1,2"), ("0,1,2", "0,1,10"), (`"b"`, `"A"`)] {
    expect read(codec.base64_url(text.replace(good, bad))) is none
  }
}

test "answers follow their priorities' names, and not their places" {
  var theirs = Decision()
  for name in ["quality", "Cost"] { theirs.add_priority(name) }
  theirs.add_member("a")
  theirs.record(0, over(0, 1, 5))
  var mine = committee([[over(0, 1, 2)], [over(1, 2, 3)]])
  for offer in offers(mine, theirs) else [] { mine.adopt(offer.member) }
  expect mine == committee([[over(2, 0, 5)], [over(1, 2, 3)]])
  expect offers(theirs, mine) is none
}

test "an old invitation doesn't offer to wipe out the answers given since" {
  expect offers(committee([[over(0, 1, 2)]]), committee([[]]))?.size == 0
}
