import ./example

expect read(write(example.office())) == example.office()

test "a link that's cut short, or breaks a rule, isn't read" {
  whole = write(example.office())
  expect read(whole[..whole.size - 8]) is none
  text = `{"title":"","priorities":["a","b"],"members":[["m",[[0,1,2,true]]]]}`
  expect read(codec.base64_url(text))?.members[0].answers[0].is_confirmed == true
  for (good, bad) in [("0,1,2", "0,2,2"), ("0,1,2", "1,1,2"), ("0,1,2", "0,1,10"), (`"b"`, `"A"`)] {
    expect read(codec.base64_url(text.replace(good, bad))) is none
  }
}

test "any names survive a link" (title: Text, names: List<Text>) {
  var made = Decision()
  made.title = title
  for name in names {
    made.add_priority(name) catch _ { continue }
    made.add_member(name)
  }

  expect read(write(made)) == made
}
