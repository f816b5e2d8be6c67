import test_tabs { css, open_tab }

with test_tabs

test "the brush paints one pane on both sides, by pointer or by key, and the bucket paints them all" {
  tab = open_tab("/")
  jade_panes = css(".paintable path[fill='#12c48fff']")
  tab.click("Jade")
  tab.click("Forewing eyespot")
  expect tab.attribute("Forewing eyespot", "fill") == "#12c48fff"
  expect tab.count(jade_panes) == 2
  tab.press_in("Hindwing root", "enter")
  expect tab.count(jade_panes) == 4
  tab.click("Fill every pane")
  expect tab.count(jade_panes) == 24
}
