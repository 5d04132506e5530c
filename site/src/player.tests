// Steps and questions that the page tests share. They play wood 7, in which the wind goes from west
// to north to south-east. Its truffles are at K7, 5 cm down in loam, at B7, 19 cm down in clay, and
// at C2, 6 cm down in loam. Heading home at once is a dead heat in wood 21, and loses in woods 7,
// 8, 18 and 4242.
import json
import test_tabs { BrowserTab, TestColor, css, open_blank_tab, wait }
import ./rules/diary { Diary, Visit }
import ./rules/grid
import ./rules/situation { Move }

// These find the truffles at K7, B7 and C2 by 6:26, which beats the rival.
pub const winning_digs: List<Move> = [:dig(76, 1), :dig(67, 7), :dig(13, 1)]
pub const almost_won = Visit { wood: 7, moves: winning_digs[..2], saw_odds: true }
pub const won_morning = Visit { wood: 7, moves: winning_digs, saw_odds: true, verdict: :won }

pub fn new_tab(width: Int = 1366, height: Int = 768) -> BrowserTab {
  tab = open_blank_tab()
  tab.resize(width, height)
  tab.set_frame_rate(2)
  tab
}

pub fn open_wood(address: Str = "/?wood=7") -> BrowserTab {
  tab = new_tab()
  tab.visit(address)
  tab
}

pub fn open_on_phone(width: Int, height: Int, address: Str = "/?wood=7") -> BrowserTab {
  tab = new_tab(width: width, height: height)
  tab.add_touch_screen()
  tab.visit(address)
  tab
}

// Replaces the diary as another tab would, and this one hears of it.
pub fn hear_a_save(tab: BrowserTab, visits: [Visit]) {
  tab.store(:local, "diary", json.encode(Diary { visits }))
}

// Replaces the diary without this tab hearing of it, as when it has been frozen.
pub fn miss_a_save(tab: BrowserTab, visits: [Visit]) {
  tab.store(:local, "diary", json.encode(Diary { visits }), is_heard: false)
}

// Opens a morning from a diary that has no other.
pub fn open_saved(tab: BrowserTab, visit: Visit) {
  miss_a_save(tab, [visit])
  tab.visit("/?wood={visit.wood}")
}

pub fn saved_diary(tab: BrowserTab) -> Diary {
  json.decode<Diary>(tab.stored(:local, "diary") else return Diary {})
}

// Gives a point of a map in CSS pixels. It's `x` and `y` map units from the middle of a square.
fn place(tab: BrowserTab, map: Str, square: Str, x: F64, y: F64) -> (F64, F64) {
  scale = tab.bounding_box(map).width / 940.0
  (
    (70.0 + 80.0 * F64(square[0] - 'A') + x) * scale,
    (70.0 + 80.0 * F64(square[1] - '1') + y) * scale,
  )
}

pub fn hover(tab: BrowserTab, square: Str) {
  (x, y) = place(tab, css(".map"), square, 0.0, 0.0)
  tab.point_at(css(".map"), x, y)
}

pub fn pick(tab: BrowserTab, square: Str) {
  hover(tab, square)
  tab.pointer_down()
  tab.pointer_up()
}

pub fn color(
  tab: BrowserTab,
  square: Str,
  x: F64 = 0.0,
  y: F64 = 0.0,
  map: Str = ".map",
) -> TestColor {
  (left, top) = place(tab, css(map), square, x, y)
  tab.color_at(css(map), left, top)
}

pub fn sniff(tab: BrowserTab, square: Str) {
  pick(tab, square)
  tab.click("Sniff")
  wait(2s)
}

pub fn dig(tab: BrowserTab, square: Str, minutes: Int) {
  pick(tab, square)
  tab.type("Minutes of digging", "{minutes}")
  tab.click("Dig")
  wait(2s)
}

pub fn play(tab: BrowserTab, moves: [Move]) {
  for move in moves {
    match move {
      :sniff(square) => sniff(tab, grid.name(square))
      :dig(square, minutes) => dig(tab, grid.name(square), minutes)
    }
  }
}

pub fn text(tab: BrowserTab, selector: Str) -> Text { tab.texts(css(selector)).join(" | ") }

pub fn go_home(tab: BrowserTab) {
  tab.click("Head home")
  tab.click("Go home")
}

// Opens an address, and heads home from there at once.
pub fn give_up(tab: BrowserTab, address: Str) -> ignorable BrowserTab {
  tab.visit(address)
  go_home(tab)
  tab
}

pub fn tally(won: Int, drawn: Int, lost: Int) -> Text {
  "So far you’ve won {won}, drawn {drawn} and lost {lost}."
}

// The overall tally, and then each pig's.
pub fn tallies(tab: BrowserTab) -> List<Text> { tab.texts(css(".tally, .pig-tally")) }

pub fn is_asking_about(tab: BrowserTab, figures: Str) -> Bool {
  tab.is_visible("Clear the tally?") and text(tab, "dialog").contains(figures)
}

pub fn clear(tab: BrowserTab) {
  tab.click("Clear the tally")
  tab.click("Clear it")
}

pub fn is_warned(tab: BrowserTab) -> Bool {
  tab.screen().contains("Your changes couldn't be saved on this device.")
}
