import test_tabs { css, open_tab, wait }

with test_tabs

test "the page opens on a handle that flips by itself" {
  tab = open_tab("/")
  tab.set_frame_rate(5)
  expect tab.texts(css(".counter strong")) == ["0"]
  wait(4s)
  expect tab.texts(css(".counter strong")) == ["1"]
}
