import test_tabs { css, open_tab, role }
import ../rules/samples { committee, over, transport }
import ../steps {
  add_names, answer, bars, chair_tab, choose, copy_address, link_from_bo, link_to, rename, reply,
  set_up, split_committee, standings, start_three,
}

with test_tabs

test "a reply comes in without the answers about a priority that was removed" {
  tab = chair_tab()
  for step in ["Set up", "Remove Speed"] { tab.click(step) }
  tab.visit(reply())
  expect tab.is_checked("Bo: 1 answer coming in, 2 left out")
  tab.click("Add answers")
  expect bars(tab) == ["Cost 55%", "Quality 45%"]
  tab.click("Set up")
  expect tab.is_visible("Remove Cost") and not tab.is_visible("Remove Speed")
}

test "the answers that were left out of a reply are still on offer" {
  tab = chair_tab()
  rename(tab, "Cost", "Price")
  tab.visit(reply())
  tab.click("Add answers")
  expect bars(tab) == ["Price 60%", "Speed 30%", "Quality 10%"]
  tab.click("Weigh")
  expect tab.texts(css(".seats small")) == ["3/3", "1/3"]
  tab.visit(reply())
  expect tab.is_checked("Bo: 1 answer coming in, 2 left out")
  expect not tab.is_visible("You already have all of its answers.")
  tab.type("Cost isn't on your list", "Price")
  tab.click("Add answers")
  expect bars(tab) == ["Price 40%", "Quality 35%", "Speed 25%"]
}

test "with fewer than two priorities matched, not even a member can be added" {
  tab = start_three()
  for step in ["Set up", "Remove Speed", "Remove Cost"] { tab.click(step) }
  tab.visit(reply())
  expect tab.is_visible("Bo: 0 answers coming in, 3 left out")
  tab.click(role(:checkbox))
  expect tab.is_visible("Nothing can be added unless two of its priorities match yours.")
  expect not tab.is_visible("Add answers")
}

test "a renamed priority is left out until the chair matches it" {
  tab = chair_tab()
  rename(tab, "Cost", "Price")
  tab.visit(reply())
  expect tab.texts(css("dialog option")) == ["Leave out", "Price"]
  expect tab.value("Cost isn't on your list") == ""
  expect tab.is_checked("Bo: 1 answer coming in, 2 left out")
  tab.type("Cost isn't on your list", "Price")
  expect tab.is_checked("Bo: 3 answers coming in, none left out")
  tab.click("Add answers")
  expect bars(tab) == ["Price 40%", "Quality 35%", "Speed 25%"]
}

test "a priority here is only on offer while nothing else is matched to it" {
  tab = chair_tab()
  rename(tab, "Cost", "Price")
  rename(tab, "Speed", "Pace")
  tab.visit(reply())
  tab.type("Speed isn't on your list", "Price")
  expect tab.texts(css("dialog option")) == ["Leave out", "Pace", "Leave out", "Price", "Pace"]
  tab.type("Speed isn't on your list", "Leave out")
  expect tab.count(css("dialog option")) == 6 and not tab.is_visible("Add answers")
}

test "a match stays with its priority when another tab changes the list" {
  tab = chair_tab()
  rename(tab, "Speed", "Pace")
  tab.visit(reply())
  tab.type("Speed isn't on your list", "Pace")
  open_tab("/").click("Remove Cost")
  expect tab.value("Speed isn't on your list") == "Pace"
  tab.click("Add answers")
  expect tab.texts(css("tbody td")).join(" ") == "Pace 50% 75% 25% Quality 50% 25% 75%"
}

test "an old reply only changes a newer answer back if the chair ticks its member" {
  tab = chair_tab()
  tab.visit(reply())
  for step in ["Add answers", "Weigh", "Answer as Bo"] { tab.click(step) }
  tab.click("Change: Quality matters 3× as much as Cost")
  answer(tab, [5])
  tab.visit(reply())
  expect not tab.is_checked(role(:checkbox)) and not tab.is_visible("Add answers")
  expect tab.texts(css(".changes p")) == [
    "Here: Quality matters 5× as much as Cost",
    "In the link: Quality matters 3× as much as Cost",
  ]
  tab.click("Bo: 3 answers coming in, none left out, changing 1 here")
  tab.click("Add answers")
  expect bars(tab) == ["Cost 40%", "Quality 35%", "Speed 25%"]
}

test "a match that would change an answer unticks its member, even if they were ticked by hand" {
  tab = chair_tab()
  tab.click("Answer as Bo")
  answer(tab, [1, 5, each(3, 4)])
  rename(tab, "Cost", "Price")
  tab.visit(reply())
  box = role(:checkbox)
  if each(false, true) { tab.click(box) }
  if not tab.is_checked(box) { tab.click(box) }
  tab.type("Cost isn't on your list", "Price")
  expect not tab.is_checked(box) and not tab.is_visible("Add answers")
  expect tab.is_visible("In the link: Quality matters 3× as much as Price")
}

test "an answer that's given in another tab unticks the member whose link would change it" {
  tab = chair_tab()
  tab.visit(reply())
  other = open_tab("/")
  for step in ["Weigh", "Answer as Bo"] { other.click(step) }
  expect tab.is_checked(role(:checkbox))
  answer(other, [2])
  expect not tab.is_checked(role(:checkbox))
}

test "an old reply doesn't take back the second looks that were had since" {
  tab = chair_tab()
  circular = link_from_bo([over(0, 1, 2), over(1, 2, 2), over(2, 0, 2)])
  tab.visit(circular)
  for step in ["Add answers", "Review as Bo"] { tab.click(step) }
  for _ in 0..3 { tab.click("Keep my answer") }
  tab.visit(circular)
  expect tab.is_visible("You already have all of its answers.")
}

test "the page says that a link's options won't be added" {
  warning = "Adding answers won't bring the link's options and scores."
  tab = open_tab(link_to(transport()))
  for step in ["Set up", "Remove Bo"] { tab.click(step) }
  tab.visit(link_to(transport()))
  expect tab.is_visible(warning)
  tab.visit(link_to(transport().only("Bo")))
  tab.click(role(:checkbox))
  expect tab.is_visible("Add answers") and not tab.is_visible(warning)
}

test "a renamed member's reply only counts them twice if the chair ticks it" {
  tab = choose()
  rename(tab, "Ann", "Ann Lee")
  box = "Ann: 3 answers coming in, none left out"
  tab.visit(link_to(transport().only("Ann")))
  expect not tab.is_checked(box) and not tab.is_visible("Add answers")
  expect tab.is_visible("Ann isn't on your list. Ticking adds another member.")
  for step in ["Cancel", "Choose"] { tab.click(step) }
  expect standings(tab) == ["1 Bike 65.0", "2 Train 63.0", "3 Van 61.5"]
  tab.visit(link_to(transport().only("Ann")))
  for step in [box, "Add answers", "Choose"] { tab.click(step) }
  expect tab.texts(css(".favorites th"))[2..] == ["Ann Lee", "Bo", "Ann"]
  expect standings(tab) == ["1 Van 66.0", "2 Train 65.3", "3 Bike 61.3"]
}

test "of a link's members, just those who are on the list start ticked" {
  tab = chair_tab()
  given = transport().answers_of("Bo")
  var sent = committee([given, given])
  for seat, name in ["Bo", "Cy"] { sent.rename_member(seat, name) }
  tab.visit(link_to(sent))
  expect tab.is_checked("Bo: 3 answers coming in, none left out")
  expect not tab.is_checked("Cy: 3 answers coming in, none left out")
  expect tab.texts(css(".newcomer")) == ["Cy isn't on your list. Ticking adds another member."]
  tab.click("Add answers")
  expect bars(tab) == ["Cost 40%", "Quality 35%", "Speed 25%"]
  tab.click("Weigh")
  expect tab.texts(css(".seats small")) == ["3/3", "3/3"]
}

test "a tick lapses if another tab takes its member off the list" {
  tab = chair_tab()
  tab.visit(reply())
  for _ in 0..each(0, 2) { tab.click(role(:checkbox)) }
  expect tab.is_checked(role(:checkbox))
  rename(open_tab("/"), "Bo", "Bob")
  expect not tab.is_checked(role(:checkbox)) and not tab.is_visible("Add answers")
}

test "a renamed member's reply is recognized once their old name is put back" {
  tab = choose()
  rename(tab, "Ann", "Ann Lee")
  rename(tab, "Ann Lee", "Ann")
  tab.visit(link_to(transport().only("Ann")))
  expect tab.is_visible("You already have all of its answers.")
}

test "answers that are already here can be kept" {
  sender = split_committee()
  sender.click("Share")
  address = copy_address(sender)
  other = open_tab(address, browser: "phone")
  expect bars(other) == bars(sender)
  for step in [
    "Set up",
    "Remove Bo",
    "Start weighing",
    "Answer as Ann",
    "Forget: Cost matters 2× as much as Speed",
  ] {
    other.click(step)
  }

  other.visit(address)
  other.click("Bo: 2 answers coming in, none left out")
  for step in ["Ann: 3 answers coming in, none left out", "Add answers", "Weigh"] {
    other.click(step)
  }

  expect other.texts(css(".seats small")) == ["2/3", "1/3", "2/3"]
}

test "a damaged link says so, and changes nothing" {
  tab = set_up(["Price"], [])
  tab.visit("/#decision=eyJ0aXRs")
  expect tab.is_visible("That link is damaged. It may have been cut short.")
  expect tab.is_visible("Remove Price")
}

test "several members arrive at once, though the names here are in another order and case" {
  sender = split_committee()
  sender.click("Share")
  other = open_tab("/", browser: "phone")
  add_names(other, "New priority", ["quality", "cost", "speed"])
  add_names(other, "New member", ["BO"])
  other.visit(copy_address(sender))
  other.click("Ann: 3 answers coming in, none left out")
  other.click("Cy: 1 answer coming in, none left out")
  other.click("Add answers")
  expect other.texts(css("thead th")) == ["Priority", "Group", "BO", "Ann"]
  expect other.texts(css("tbody td")).join(" ")
    == "cost 40% 20% 60% quality 35% 60% 10% speed 25% 20% 30%"
}

test "a reply keeps the answers that its member has given here since the invitation" {
  chair = start_three()
  chair.click("Share")
  phone = open_tab(copy_address(chair), browser: "phone")
  answer(phone, [-2, -6, -3])
  phone.click("Send my answers")
  chair.click("Set up")
  add_names(chair, "New priority", ["Looks"])
  chair.click("Weigh")
  answer(chair, [-5, 1])
  chair.visit(copy_address(phone))
  offered = chair.texts(css("dialog label:has([type=checkbox], select)"))
  chair.click(role(:checkbox))
  chair.click("Add answers")
  expect chair.is_visible("Exactly 6 : 3 : 1 : 1 before rounding.")
  expect offered == ["Ann: 3 answers coming in, none left out, changing 1 here"]
}

test "declining one link's answers doesn't decline those of a link that takes its place" {
  tab = start_three(members: ["A"])
  tab.visit(link_to(committee([[over(0, 1, 3)]])))
  tab.click("A: 1 answer coming in, none left out")
  tab.visit(link_to(committee([[over(0, 1, 3), over(2, 0, 2)]])))
  expect tab.is_checked("A: 2 answers coming in, none left out")
}
