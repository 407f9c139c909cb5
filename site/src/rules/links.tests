import ./example
import ./samples { transport }

expect read(write(example.office())) == example.office()

test "a link that's cut short, or breaks a rule, isn't read" {
  whole = write(example.office())
  expect read(whole[..whole.size - 8]) is none
  text = `{"title":"","priorities":["a","b"],"members":[["m",[[0,1,2,true]]]]}`
  expect read(codec.base64_url(text))?.members[0].answers[0].is_confirmed == true
  for (good, bad) in [("0,1,2", "0,2,2"), ("0,1,2", "1,1,2"), ("0,1,2", "0,1,10"), (`"b"`, `"A"`)] {
    expect read(codec.base64_url(text.replace(good, bad))) is none
  }
}

test "any names survive a link" (title: Text, names: List<Text>) {
  var made = Decision()
  made.title = title
  for name in names {
    made.add_priority(name) catch _ { continue }
    made.add_member(name)
    made.add_option(name)
  }

  expect read(write(made)) == made
}

test "any scores and blanks survive a link" (grid: [Score?; 9]) {
  var made = transport()
  for at, score in grid { made.set_score(at / 3, at % 3, score) }
  expect read(write(made)) == made
}

test "a link whose options break a rule isn't read" {
  text = `{"title":"","priorities":["a","b"],"members":[],"options":[["x",[5,null]],["y",[0,1]]]}`
  expect read(codec.base64_url(text))?.options[0].scores[0] == 5
  for (good, bad) in [("5,null", "5"), ("5,null", "5,1,1"), ("5,", "101,"), (`"y"`, `"X"`)] {
    expect read(codec.base64_url(text.replace(good, bad))) is none
  }
}
