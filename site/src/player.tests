// Steps and questions that the page tests share. They play wood 7, in which the wind goes from west
// to north to south-east. Its truffles are at K7, 5 cm down in loam, at B7, 19 cm down in clay, and
// at C2, 6 cm down in loam.
import json
import test_tabs { BrowserTab, TestColor, css, open_blank_tab, wait }
import ./rules/diary { Diary, Visit }

pub fn open_wood(address: Str = "/?wood=7") -> BrowserTab {
  tab = open_blank_tab()
  tab.resize(1366, 768)
  tab.set_frame_rate(2)
  tab.visit(address)
  tab
}

// Opens a morning from a diary that has no other.
pub fn open_saved(tab: BrowserTab, visit: Visit) {
  tab.store(:local, "diary", json.encode(Diary { visits: [visit] }), is_heard: false)
  tab.visit("/?wood={visit.wood}")
}

pub fn saved_diary(tab: BrowserTab) -> Diary {
  json.decode<Diary>(tab.stored(:local, "diary") else return Diary {})
}

// Gives a point of a map in CSS pixels. It's `x` and `y` map units from the middle of a square.
fn place(tab: BrowserTab, map: Str, square: Str, x: F64, y: F64) -> (F64, F64) {
  scale = tab.bounding_box(map).width / 940.0
  (
    (70.0 + 80.0 * F64(square[0] - 'A') + x) * scale,
    (70.0 + 80.0 * F64(square[1] - '1') + y) * scale,
  )
}

pub fn hover(tab: BrowserTab, square: Str) {
  (x, y) = place(tab, css(".map"), square, 0.0, 0.0)
  tab.point_at(css(".map"), x, y)
}

pub fn pick(tab: BrowserTab, square: Str) {
  hover(tab, square)
  tab.pointer_down()
  tab.pointer_up()
}

pub fn color(
  tab: BrowserTab,
  square: Str,
  x: F64 = 0.0,
  y: F64 = 0.0,
  map: Str = ".map",
) -> TestColor {
  (left, top) = place(tab, css(map), square, x, y)
  tab.color_at(css(map), left, top)
}

pub fn sniff(tab: BrowserTab, square: Str) {
  pick(tab, square)
  tab.click("Sniff")
  wait(2s)
}

pub fn dig(tab: BrowserTab, square: Str, minutes: Int) {
  pick(tab, square)
  tab.type("Minutes of digging", "{minutes}")
  tab.click("Dig")
  wait(2s)
}

pub fn text(tab: BrowserTab, selector: Str) -> Text { tab.texts(css(selector)).join(" | ") }

pub fn go_home(tab: BrowserTab) {
  tab.click("Head home")
  tab.click("Go home")
}

pub fn clear(tab: BrowserTab) {
  tab.click("Clear the tally")
  tab.click("Clear it")
}

pub fn is_warned(tab: BrowserTab) -> Bool {
  tab.screen().contains("Your changes couldn't be saved on this device.")
}
