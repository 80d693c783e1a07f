import test_tabs { css, open_tab }
import ../sound/speakers { Speakers }
import ../helpers {
  Listener, four_wide, on_the_holes, point, sounding, surface, three_wide, two_wide,
}

with test_tabs, Speakers = Listener {}

test "the hole under the pointer sounds for as long as a breath key is held" {
  tab = open_tab("/")
  point(tab, 6.0)
  expect sounding(tab) == ""
  tab.key_down("f")
  expect sounding(tab) == "blow 6"
  point(tab, 9.0)
  expect sounding(tab) == "blow 9"
  tab.key_up("f")
  expect sounding(tab) == ""
}

test "each hole and its ladder are drawn where the pointer has to be to play them" {
  set_time_limit(120s)
  tab = open_tab("/")
  tab.resize(each(360, 1366), 900)
  left = tab.bounding_box(surface()).x
  for row in [css(".hole"), css(".rung:first-child")] {
    boxes = tab.bounding_boxes(row)
    expect boxes.size == 10
    for i, box in boxes {
      for x in [box.x + 1.0, box.x + box.width - 1.0] {
        tab.point_at(surface(), x - left, on_the_holes)
        expect tab.texts(css(".hole.covered")) == ["{i + 1}"]
      }
    }
  }
}

test "each band of the cover is drawn where it gives the width that's written on it" {
  tab = open_tab("/")
  top = tab.bounding_box(surface()).y
  for i, box in tab.bounding_boxes(css(".band")) {
    for y in [box.y + 1.0, box.y + box.height - 1.0] {
      point(tab, 5.0, y: y - top)
      expect tab.count(css(".hole.covered")) == 4 - i
      expect tab.texts(css(".band"))[i] == "{4 - i} holes"
    }
  }
}

test "moving up the cover widens the mouth, and the lips are drawn round those holes" {
  tab = open_tab("/")
  tab.key_down("d")
  point(tab, 3.4, y: two_wide)
  expect sounding(tab) == "draw 3 4"
  point(tab, 1.0, y: four_wide)
  expect sounding(tab) == "draw 1 2 3 4"
  point(tab, 6.0, y: three_wide)
  expect sounding(tab) == "draw 5 6 7"
  expect tab.texts(css(".band.chosen")) == ["3 holes"]
  expect tab.attribute(css(".lips"), "style") == "left: 40%; width: 30%;"
}

test "with both breath keys down, every hole follows the later one" {
  tab = open_tab("/")
  point(tab, 2.0, y: three_wide)
  tab.key_down("f")
  tab.key_down("d")
  expect sounding(tab) == "draw 1 2 3"
  tab.key_up("d")
  expect sounding(tab) == "blow 1 2 3"
}

test "the hands are cupped while A is held" {
  tab = open_tab("/")
  tab.key_down("a")
  expect tab.count(css(".harmonica.cupped")) == 1 and tab.attribute("Cup", "aria-pressed") == "true"
  tab.key_up("a")
  expect tab.count(css(".harmonica.cupped")) == 0
}

test "a pad lets go even if the pointer has slid off it" {
  tab = open_tab("/")
  tab.hover("Draw")
  tab.pointer_down()
  expect sounding(tab) == "draw 4"
  tab.point_at("Draw", -60.0, 10.0)
  tab.pointer_up()
  expect sounding(tab) == ""
}

test "the five pads are in one row, each wide enough for a finger and for its whole label" {
  set_time_limit(120s)
  (width, height) = each((320, 640), (390, 844), (641, 360), (981, 800), (1201, 800))
  tab = open_tab("/")
  tab.resize(width, height)
  expect tab.texts(css(".pad strong")) == ["Cup", "Bend", "Draw", "Blow", "Vibrato"]
  (pads, labels) = (tab.bounding_boxes(css(".pad")), tab.bounding_boxes(css(".pad span")))
  for i, pad in pads {
    expect pad.y == pads[0].y and pad.width >= 44.0 and pad.width.is_near(pads[0].width, 0.1)
    expect pad.x < labels[i].x < pad.x + pad.width - labels[i].width

    // That's the label and its hint, with neither of them wrapped.
    expect labels[i].height < 36.0
  }

  expect not tab.overflows_horizontally(css(".pads"))
    and not tab.overflows_horizontally(css("html"))
}

test "the browser's own shortcuts don't play a note" {
  tab = open_tab("/")
  tab.key_down("ctrl")
  tab.key_down("f")
  expect sounding(tab) == ""
}
