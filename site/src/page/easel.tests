import test_tabs { BrowserTab, css, open_blank_tab, open_tab }
import ../helpers { fill_of, pane_labels }
import ../rules/panes
import ../rules/wings { pane_count }

with test_tabs

test "the brush paints one pane on both sides, by pointer or by key, and the bucket paints them all" {
  tab = open_tab("/")
  jade_panes = css(".paintable path[fill='#12c48fff']")
  tab.click("Jade")
  tab.click("Forewing eyespot")
  expect tab.attribute("Forewing eyespot", "fill") == "#12c48fff"
  expect tab.count(jade_panes) == 2
  tab.press_in("Hindwing root", "enter")
  expect tab.count(jade_panes) == 4
  tab.click("Fill every pane")
  expect tab.count(jade_panes) == 24
}

test "a finger paints the pane that it taps, and each pane that it's dragged over" {
  tab = open_tab("/")
  tab.resize(390, 800)
  tab.tap("Jade")
  tab.tap("Forewing root")
  expect tab.count(css(".paintable path[fill='#12c48fff']")) == 2

  (fore, hind) = (tab.bounding_box("Forewing eyespot"), tab.bounding_box("Hindwing eyespot"))
  tab.finger_down("Forewing eyespot", fore.width / 2.0, fore.height / 2.0)
  tab.finger_move("Hindwing eyespot", hind.width / 2.0, hind.height / 2.0)
  tab.finger_up()
  expect tab.attribute("Forewing eyespot", "fill") == "#12c48fff"
  expect tab.attribute("Hindwing eyespot", "fill") == "#12c48fff"
}

test "a painted pattern outlasts a reload" {
  tab = open_tab("/")
  tab.click("Jade")
  tab.click("Forewing eyespot")
  tab.reload()
  expect tab.attribute("Forewing eyespot", "fill") == "#12c48fff"
}

test "a painted pattern can be had back after a click on a fashion replaces it" {
  tab = open_tab("/?seed=1")
  tab.click("Jade")
  tab.click("Forewing eyespot")
  tab.click("Borrow from the Ruby heralds")
  tab.click("Undo")
  expect tab.attribute("Forewing eyespot", "fill") == "#12c48fff"
}

test "a right click paints nothing" {
  tab = open_tab("/")
  tab.right_click("Forewing eyespot")
  expect tab.attribute("Forewing eyespot", "fill") == "#fffaeeff"
}

type Stroke = dip(Pigment) | dab(on_forewing: Bool) | fill | borrow | right_click | undo | reload

// How many of the easel's panes have these wings' colors. It asks the page once and not twelve
// times, since the drawn test below asks after each of two thousand strokes.
fn panes_matching(tab: BrowserTab, wings: Wings) -> Int {
  selectors = List.filled_by(
    pane_count,
    pane => "[aria-label='{pane_labels[pane]}'][fill='{fill_of(wings.panes[pane])}']",
  )
  tab.count(css(selectors.join(", ")))
}

test "whatever is done at the easel, a reload keeps the pattern, and Undo goes back through each" (
  strokes: [Stroke; 10],
) {
  set_time_limit(3m)
  tab = open_tab("/?seed=1")
  var shown = helpers.first_pattern, undoable = List<Wings>(), dipped = Pigment.azure
  expect panes_matching(tab, shown) == pane_count
  for stroke in strokes {
    expect tab.is_enabled("Undo") == not undoable.is_empty()
    before = shown
    match stroke {
      :dip(pigment) => {
        tab.click(pigment.label)
        dipped = pigment
      }
      :dab(on_forewing) => {
        pane = if on_forewing { panes.fore_eyespot } else { panes.hind_eyespot }
        tab.click(pane_labels[pane])
        shown = shown.repainted(pane, dipped)
      }
      :fill => {
        tab.click("Fill every pane")
        shown = Wings.plain(dipped)
      }
      :borrow => {
        tab.click("Borrow from the Ruby heralds")
        shown = founders.all[1]
      }
      :right_click => tab.right_click("Forewing eyespot")
      :undo => if undoable.pop() is some(last) {
        tab.click("Undo")
        shown = last
      }
      :reload => {
        tab.reload()
        (undoable, dipped) = ([], :azure)
      }
    }

    if stroke is not :undo and shown != before { undoable.push(before) }
    expect panes_matching(tab, shown) == pane_count
  }
}

test "Undo can't erase what another tab has painted since" {
  (tab, other) = (open_tab("/"), open_tab("/"))
  tab.click("Fill every pane")
  other.click("Jade")
  other.click("Forewing eyespot")
  expect tab.attribute("Forewing eyespot", "fill") == "#12c48fff" and tab.is_disabled("Undo")
}

test "the easel works even if what's saved is damaged, and nothing more can be" {
  tab = open_blank_tab()
  tab.store(:local, "pattern", `{"panes":["ink"]}`)
  tab.visit("/")
  tab.set_storage_full(true)
  tab.click("Jade")
  tab.click("Forewing eyespot")
  tab.click("Hindwing eyespot")
  expect tab.count(css(".paintable path[fill='#12c48fff']")) == 4
}
