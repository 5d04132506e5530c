// Page tests of a phone that's on its side.
import test_tabs { BrowserTab, css, open_blank_tab, wait }
import ./player { text }

with test_tabs

fn open_on_phone(width: Int, height: Int) -> BrowserTab {
  tab = open_blank_tab()
  tab.add_touch_screen()
  tab.resize(width, height)
  tab.set_frame_rate(2)
  tab.visit("/?wood=7")
  tab
}

fn expect_in_view(tab: BrowserTab, width: Int, height: Int, targets: [Text]) {
  boxes = targets.map(target => tab.bounding_box(target))
  for at, box in boxes {
    expect box.x >= 0.0 and box.x + box.width <= F64(width)
    expect box.y >= 0.0 and box.y + box.height <= F64(height)
    expect not boxes[..at].any(other => other.overlaps(box))
  }

  expect not tab.overflows_horizontally(css("html"))
}

fn expect_ready_to_hunt(tab: BrowserTab, width: Int, height: Int) {
  expect_in_view(tab, width, height, [css("h1"), css(".map"), css(".clock"), "Sniff", "Dig"])
  expect tab.bounding_box(css(".map")).width >= 320.0
}

test "on its side, a phone shows the map, the clock and both moves, before and after a dig" {
  set_time_limit(120s)
  (width, height) = each((640, 360), (844, 390))
  tab = open_on_phone(width, height)
  expect_ready_to_hunt(tab, width, height)

  scale = tab.bounding_box(css(".map")).width / 940.0
  tab.finger_down(css(".map"), 870.0 * scale, 550.0 * scale)
  tab.finger_up()
  tab.tap("Dig")
  wait(2s)
  expect text(tab, ".square-name, .notebook b") == "K7 | Truffle!"
  expect_ready_to_hunt(tab, width, height)
}

test "upright, a phone's map still has the screen's width" {
  tab = open_on_phone(360, 640)
  expect_ready_to_hunt(tab, 360, 640)
  expect tab.bounding_box(css(".map")).width == 352.0
}
