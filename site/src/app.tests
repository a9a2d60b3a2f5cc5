import test_tabs { css, open_tab }

with test_tabs

test "the first nest has two loose twigs, and four that rely on them" {
  tab = open_tab("/")
  expect tab.count(css("#board .grip-loose")) == 2
  expect tab.count(css("#board .grip-slipping")) == 4
}

test "another level has its own twigs and ring" {
  tab = open_tab("/")
  tab.click(css("[role=tab]", text: "5"))
  expect tab.count(css("#board .grip-held")) == 9 and tab.count(css("#board .grip-spare")) == 3
  expect tab.attribute(css(".ring"), "r") == "90"
}

test "the rules open and close, and keys don't reach the nest behind them" {
  tab = open_tab("/")
  tab.click("How to play")
  expect tab.has_text(css("dialog"), "Turn left")
  tab.press("l")
  tab.press("escape")
  expect tab.count(css("dialog")) == 0 and tab.is_visible("Lift the nest")
}

test "sound stays off once it's switched off" {
  tab = open_tab("/")
  expect tab.is_checked("Sound")
  tab.click("Sound")
  tab.reload()
  expect not tab.is_checked("Sound")
}
