import test_tabs { css }
import ../player { open_kitchen }

with test_tabs

test "a new night's cookbook has no marks left over from the last" {
  tab = open_kitchen("/#night-3")
  tab.focus("soup, middle shelf")
  expect tab.texts(css(".marked b")) == ["soup"]
  tab.visit("/#night-8")
  expect tab.count(css(".marked")) == 0
}
