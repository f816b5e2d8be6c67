import test_tabs { css, open_tab }

with test_tabs

test "the brush paints one pane on both sides, by pointer or by key, and the bucket paints them all" {
  tab = open_tab("/")
  jade_panes = css(".paintable path[fill='#12c48fff']")
  tab.click("Jade")
  tab.click("Forewing eyespot")
  expect tab.attribute("Forewing eyespot", "fill") == "#12c48fff"
  expect tab.count(jade_panes) == 2
  tab.press_in("Hindwing root", "enter")
  expect tab.count(jade_panes) == 4
  tab.click("Fill every pane")
  expect tab.count(jade_panes) == 24
}

test "a finger paints the pane that it taps, and each pane that it's dragged over" {
  tab = open_tab("/")
  tab.resize(390, 800)
  tab.tap("Jade")
  tab.tap("Forewing root")
  expect tab.count(css(".paintable path[fill='#12c48fff']")) == 2

  (fore, hind) = (tab.bounding_box("Forewing eyespot"), tab.bounding_box("Hindwing eyespot"))
  tab.finger_down("Forewing eyespot", fore.width / 2.0, fore.height / 2.0)
  tab.finger_move("Hindwing eyespot", hind.width / 2.0, hind.height / 2.0)
  tab.finger_up()
  expect tab.attribute("Forewing eyespot", "fill") == "#12c48fff"
  expect tab.attribute("Hindwing eyespot", "fill") == "#12c48fff"
}

test "a painted pattern outlasts a reload" {
  tab = open_tab("/")
  tab.click("Jade")
  tab.click("Forewing eyespot")
  tab.reload()
  expect tab.attribute("Forewing eyespot", "fill") == "#12c48fff"
}

test "a painted pattern can be had back after a click on a fashion replaces it" {
  tab = open_tab("/?seed=1")
  tab.click("Jade")
  tab.click("Forewing eyespot")
  tab.click("Borrow from the Ruby heralds")
  tab.click("Undo")
  expect tab.attribute("Forewing eyespot", "fill") == "#12c48fff"
}

test "a right click paints nothing" {
  tab = open_tab("/")
  tab.right_click("Forewing eyespot")
  expect tab.attribute("Forewing eyespot", "fill") == "#fffaeeff"
}
