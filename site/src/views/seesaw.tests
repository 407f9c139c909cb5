import test_tabs { css, wait }
import ../steps { start_three }

with test_tabs

test "the end that's dragged down sinks, and has the larger ball" {
  tab = start_three()
  tab.point_at(css(".seesaw svg"), 100.0, 50.0)
  tab.pointer_down()
  tab.point_at(css(".seesaw svg"), 100.0, 50.0 + tab.bounding_box(css(".seesaw svg")).height * 0.17)
  tab.pointer_up()
  wait(1s)
  expect tab.is_visible("Cost matters 4× as much as Speed")
  expect tab.texts(css(".ball text")) == ["4", "1"]
  balls = tab.bounding_boxes(css(".ball circle"))
  expect balls[0].width > balls[1].width
    and balls[0].y + balls[0].height > balls[1].y + balls[1].height
}

test "a touch that's interrupted changes nothing, and a tap moves one notch" {
  tab = start_three()
  right_end = tab.bounding_box(css(".seesaw svg")).width * 0.8
  tab.finger_down(css(".seesaw svg"), right_end, 50.0)
  tab.finger_move(css(".seesaw svg"), right_end, 200.0)
  expect tab.is_visible("Speed matters 9× as much as Cost")
  tab.cancel_touch()
  expect tab.is_disabled("Save answer") and tab.value("Tilt") == "0"
  tab.finger_down(css(".seesaw svg"), right_end, 50.0)
  tab.finger_up()
  expect tab.is_visible("Speed matters 2× as much as Cost")
}

test "a name pushes its own end down, as far as the seesaw goes" {
  tab = start_three()
  for _ in 0..10 { tab.click("Tilt toward Cost") }
  tab.click("Tilt toward Speed")
  expect tab.is_visible("Cost matters 8× as much as Speed")
}
