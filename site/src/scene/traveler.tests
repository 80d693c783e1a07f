import test_tabs { css, open_tab }
import ../helpers { Listener }
import ../sound/speakers { Speakers }

test "the traveler breathes and cups as the player does" with test_tabs, Speakers = Listener {} {
  tab = open_tab("/")
  expect tab.attribute(css(".traveler"), "data-breath") is none
  tab.key_down("f")
  expect tab.attribute(css(".traveler"), "data-breath") == "blow"
    and tab.count(css(".traveler.cupped")) == 0
  tab.key_down("a")
  expect tab.count(css(".traveler.cupped")) == 1
}
