import test_tabs { css, open_tab }
import ./views/steps { open_paused }

with test_tabs

test "the page opens on a hornbill whose wing beats while its body stays still" {
  tab = open_tab("/")
  (body, wing) = (css("#stage .figures :nth-child(7)"), css("#stage .figures :nth-child(10)"))
  (body_before, wing_before) = (tab.attribute(body, "d"), tab.attribute(wing, "d"))
  expect tab.count(css(".thumbnail")) == 4

  tab.click("Frame 4")
  expect tab.attribute(body, "d") == body_before
  expect tab.attribute(wing, "d") != wing_before
}

test "the page fits a phone, even with eight frames and a bleed" {
  tab = open_tab("/")
  tab.resize(360, 760)
  tab.type("Frames", "8")
  tab.type("Bleed, mm", "3")
  tab.press("enter")
  expect not tab.overflows_horizontally(css("html"))
  tab.click("Print")
  expect not tab.overflows_horizontally(css("dialog"))
}

test "no run of clicks and keys breaks the page" {
  set_time_limit(3m)
  open_paused().run_random_steps(60)
}
