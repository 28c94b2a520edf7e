import test_tabs { css, open_tab }
import ../page_helpers { listed, pitch_motor, slip_ring }

with test_tabs

test "a margin's tip says it in words, from none at all to the whole slider" {
  tab = open_tab("/")
  expect listed(tab)[0] == pitch_motor and listed(tab)[6] == slip_ring
  expect tab.attribute(css("#day .margin"), "data-tip")
    == "It only fits if the day is no worse than forecast."
  expect tab.attribute(css("#fits .job:first-child .margin"), "data-tip")
    == "Some plan fits until wind and waves are 7% higher than forecast."
  expect tab.attribute(css("#fits .job:nth-child(7) .margin"), "data-tip")
    == "Some plan fits until wind and waves are at least 50% higher than forecast."
}
