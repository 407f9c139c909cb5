import test_tabs { css, open_tab }
import ../steps { answer, bars, choose, copy_address, rename, standings, start_three }

with test_tabs

test "a member answers on another device, without seeing the others' answers" {
  chair = start_three(members: ["Ann", "Bo"])
  answer(chair, [-2, -6])
  chair.click("Share")
  chair.type("What to share", "Only Bo's part")
  phone = open_tab(copy_address(chair), browser: "phone")
  expect phone.is_visible("Answer as Bo") and phone.texts(css(".seats small")) == ["0/3"]
  answer(phone, [1, 3, 3])
  phone.reload()
  phone.click("Send my answers")
  reply = copy_address(phone)
  chair.visit(reply)
  expect chair.is_checked("Bo: 3 answers coming in, none left out")
  chair.click("Add answers")
  expect bars(chair) == ["Cost 40%", "Quality 35%", "Speed 25%"]
  chair.visit(reply)
  expect chair.is_visible("You already have all of its answers.")
}

test "there's no link to the part of a member whom another tab has renamed" {
  tab = start_three()
  answer(tab, [-2, -6, -3])
  tab.click("Share")
  tab.type("What to share", "Only Ann's part")
  rename(open_tab("/"), "Ann", "Anna")
  expect not tab.is_visible("Copy link")
  tab.type("What to share", "Only Anna's part")
  expect bars(open_tab(copy_address(tab), browser: "phone"))[0] == "Cost 60%"
}

test "a link to the whole decision has the options and scores, and a member's part has none" {
  chair = choose()
  chair.click("Share")
  whole = open_tab(copy_address(chair), browser: "laptop")
  whole.click("Choose")
  expect standings(whole) == ["1 Bike 65.0", "2 Train 63.0", "3 Van 61.5"]
  chair.click("Share")
  chair.type("What to share", "Only Bo's part")
  part = open_tab(copy_address(chair), browser: "phone")
  part.click("Choose")
  expect part.is_visible("New option") and part.count(css(".names li")) == 0
}
