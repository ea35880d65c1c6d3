import test_tabs { css, open_tab }

test "the page has its title and its picture" with test_tabs {
  tab = open_tab("/")
  expect tab.texts(css("h1")) == ["The Marionette Climbs"]
  expect tab.count(css("canvas")) == 1
}
