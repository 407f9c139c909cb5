import test_tabs { css, open_tab, role }
import ../rules/example
import ../rules/samples { committee, over }
import ../steps {
  add_names, answer, bars, choose, copy_address, link_to, rename, score, set_up, split_committee,
  standings, start_three,
}

with test_tabs

test "a member answers on another device, without seeing the others' answers" {
  chair = start_three(members: ["Ann", "Bo"])
  answer(chair, [-2, -6])
  chair.click("Share")
  chair.type("What to share", "Only Bo's part")
  phone = open_tab(copy_address(chair), browser: "phone")
  expect phone.is_visible("Answer as Bo") and phone.texts(css(".seats small")) == ["0/3"]
  answer(phone, [1, 3, 3])
  phone.reload()
  phone.click("Send my answers")
  reply = copy_address(phone)
  chair.visit(reply)
  expect chair.is_checked("Bo: 3 answers coming in, none left out")
  chair.click("Add answers")
  expect bars(chair) == ["Cost 40%", "Quality 35%", "Speed 25%"]
  chair.visit(reply)
  expect chair.is_visible("You already have all of its answers.")
}

test "answers that are already here can be kept" {
  sender = split_committee()
  sender.click("Share")
  address = copy_address(sender)
  other = open_tab(address, browser: "phone")
  expect bars(other) == bars(sender)
  for step in [
    "Set up",
    "Remove Bo",
    "Start weighing",
    "Answer as Ann",
    "Forget: Cost matters 2× as much as Speed",
  ] {
    other.click(step)
  }

  other.visit(address)
  other.click("Bo: 2 answers coming in, none left out")
  for step in ["Ann: 3 answers coming in, none left out", "Add answers", "Weigh"] {
    other.click(step)
  }

  expect other.texts(css(".seats small")) == ["2/3", "1/3", "2/3"]
}

test "a link to another decision asks before it replaces this one" {
  address = link_to(example.office())
  tab = set_up(["Price"], [])
  tab.visit(address)
  tab.click("Cancel")
  expect tab.is_visible("Remove Price")
  tab.visit(address)
  tab.click("Replace my decision")
  expect tab.is_visible("Choosing our next office")
}

test "a damaged link says so, and changes nothing" {
  tab = set_up(["Price"], [])
  tab.visit("/#decision=eyJ0aXRs")
  expect tab.is_visible("That link is damaged. It may have been cut short.")
  expect tab.is_visible("Remove Price")
}

test "several members arrive at once, though the names here are in another order and case" {
  sender = split_committee()
  sender.click("Share")
  other = open_tab("/", browser: "phone")
  add_names(other, "New priority", ["quality", "cost", "speed"])
  add_names(other, "New member", ["BO"])
  other.visit(copy_address(sender))
  other.click("Ann: 3 answers coming in, none left out")
  other.click("Cy: 1 answer coming in, none left out")
  other.click("Add answers")
  expect other.texts(css("thead th")) == ["Priority", "Group", "BO", "Ann"]
  expect other.texts(css("tbody td")).join(" ")
    == "cost 40% 20% 60% quality 35% 60% 10% speed 25% 20% 30%"
}

test "whoever opens a link to a whole committee isn't taken for its first member" {
  chair = start_three(members: ["Ann", "Bo"])
  chair.click("Share")
  phone = open_tab(copy_address(chair), browser: "phone")
  expect phone.is_visible("Who is answering?") and not phone.is_visible("Save answer")
}

test "a reply keeps the answers that its member has given here since the invitation" {
  chair = start_three()
  chair.click("Share")
  phone = open_tab(copy_address(chair), browser: "phone")
  answer(phone, [-2, -6, -3])
  phone.click("Send my answers")
  chair.click("Set up")
  add_names(chair, "New priority", ["Looks"])
  chair.click("Weigh")
  answer(chair, [-5, 1])
  chair.visit(copy_address(phone))
  offered = chair.texts(css("dialog label:has([type=checkbox], select)"))
  chair.click(role(:checkbox))
  chair.click("Add answers")
  expect chair.is_visible("Exactly 6 : 3 : 1 : 1 before rounding.")
  expect offered == ["Ann: 3 answers coming in, none left out, changing 1 here"]
}

test "there's no link to the part of a member whom another tab has renamed" {
  tab = start_three()
  answer(tab, [-2, -6, -3])
  tab.click("Share")
  tab.type("What to share", "Only Ann's part")
  rename(open_tab("/"), "Ann", "Anna")
  expect not tab.is_visible("Copy link")
  tab.type("What to share", "Only Anna's part")
  expect bars(open_tab(copy_address(tab), browser: "phone"))[0] == "Cost 60%"
}

test "declining one link's answers doesn't decline those of a link that takes its place" {
  tab = start_three(members: ["A"])
  tab.visit(link_to(committee([[over(0, 1, 3)]])))
  tab.click("A: 1 answer coming in, none left out")
  tab.visit(link_to(committee([[over(0, 1, 3), over(2, 0, 2)]])))
  expect tab.is_checked("A: 2 answers coming in, none left out")
}

test "a link to the whole decision has the options and scores, and a member's part has none" {
  chair = choose()
  chair.click("Share")
  whole = open_tab(copy_address(chair), browser: "laptop")
  whole.click("Choose")
  expect standings(whole) == ["1 Bike 65.0", "2 Train 63.0", "3 Van 61.5"]
  chair.click("Share")
  chair.type("What to share", "Only Bo's part")
  part = open_tab(copy_address(chair), browser: "phone")
  part.click("Choose")
  expect part.is_visible("New option") and part.count(css(".names li")) == 0
}

test "adding a link's answers keeps the scores here, and replacing takes the link's" {
  chair = choose()
  chair.click("Share")
  address = copy_address(chair)
  score(chair, "Van", ["8"])
  for step in ["Set up", "Remove Bo"] { chair.click(step) }
  chair.visit(address)
  chair.click("Bo: 3 answers coming in, none left out")
  (button, cost, total) = each(("Add answers", "8", "57.5"), ("Replace my decision", "9", "61.5"))
  for step in [button, "Choose"] { chair.click(step) }
  expect chair.value("Van: Cost") == cost and standings(chair)[2] == "3 Van {total}"
}
