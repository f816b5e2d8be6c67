import test_tabs { css, open_tab }

with test_tabs

test "a seed gives the same valley, whatever else is in the address" {
  tab = open_tab(each("/?seed=7", "/?seed=7&from=mail", "/?from=mail&seed=7", "/?seed=7#top"))
  expect tab.texts(css(".entry .words > strong"))
    == Survey(Valley(7)).fashions.current.map(fashion => fashion.name())
}
