import test_tabs { css, open_tab }

test "the flock is drawn and counted in the holding yard" with test_tabs {
  tab = open_tab("/")
  expect tab.count(css(".sheep.ewe")) == 5 and tab.count(css(".sheep.lamb")) == 4
  expect tab.texts(css(".pen-count")) == ["9", "0", "0", "0", "0"]
}
