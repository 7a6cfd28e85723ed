import test_tabs { css, open_tab }

with test_tabs

test "the page opens on a hornbill whose wing beats while its body stays still" {
  tab = open_tab("/")
  (body, wing) = (css("#stage .figures :nth-child(7)"), css("#stage .figures :nth-child(10)"))
  (body_before, wing_before) = (tab.attribute(body, "d"), tab.attribute(wing, "d"))
  expect tab.count(css(".thumbnail")) == 4

  tab.click("Frame 4")
  expect tab.attribute(body, "d") == body_before
  expect tab.attribute(wing, "d") != wing_before
}
