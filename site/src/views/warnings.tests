import test_tabs { BrowserTab, TabStorageArea, css, wait }
import ../helpers { open_garden, pair, saved_garden }
import ../rules/postcard
import ../rules/samples { earlier_save, full_bed }

with test_tabs

test "a saved garden that can't be read gives way to a new one" {
  tab = open_garden()
  tab.store(each(TabStorageArea.unsent, :local), "garden", `{"plots":[],"next_number":0}`)
  tab.reload()
  expect tab.count(css(".stalk")) == 10
  expect tab.texts(css(".alert"))
    == ["Your saved garden couldn't be read. Tending this one will replace it."]
  tab.click("Next day")
  expect tab.count(css(".alert")) == 0
}

test "a saved garden can't be read if a reed's holes are under 40 mm apart" {
  holes = each(
    `{"height":200},{"height":200},{"height":200}`,
    `{"height":200},{"height":300},{"height":239,"is_waxed":true}`,
  )
  crowded = earlier_save()
    .replace(`"green_length":487,"age":14`, `"green_length":400,"age":42`)
    .replace(`{"height":237,"is_waxed":true}`, holes)
  tab = open_garden()
  tab.store(each(TabStorageArea.unsent, :local), "garden", crowded)
  tab.reload()
  expect tab.texts(css(".alert"))
    == ["Your saved garden couldn't be read. Tending this one will replace it."]
  expect tab.count(css(".stalk")) == 10
}

test "an unreadable garden gives way only to a press under a warning, and its text is kept" {
  fragment = each("", "visit=damaged", "visit={postcard.write(full_bed())}")
  tab = open_garden(full_bed())
  if each(false, true) { tab.click("Let days drift") }
  tab.store(:unsent, "garden", "from a later version")
  tab.visit("/#{fragment}")
  wait(7s)
  expect tab.stored(:unsent, "garden") == "from a later version"
  expect tab.has_text(css("body"), "Your saved garden couldn't be read")

  tab.click(if tab.is_visible("Next day") { "Next day" } else { "Take a seed home" })
  expect saved_garden(tab) is not none
  expect tab.stored(:unsent, "garden.unread") == "from a later version"
}

test "a visitor whose own garden can't be read is told so, before a seed replaces it" {
  tab = open_garden()
  tab.store(:unsent, "garden", "damaged")
  tab.visit("/#visit={postcard.write(pair(age: 14))}")
  expect tab.is_visible("Take a seed home")
  expect tab.has_text(css("body"), "Your saved garden couldn't be read")
}

fn picture_top(tab: BrowserTab) -> F64 { tab.bounding_box(css(".stage")).y }

// Alder is chosen, under the warning.
fn open_unreadable_garden() -> BrowserTab {
  tab = open_garden()
  tab.resize(1280, 900)
  tab.store(:unsent, "garden", "damaged")
  tab.reload()
  tab.click(css(".mound text", text: "Alder"))
  tab
}

test "a trim ends the warning, but leaves its gap until a plot is next chosen" {
  set_time_limit(120s)
  tab = open_unreadable_garden()
  under_warning = picture_top(tab)
  expect tab.screen().contains("couldn't be read")
  for step in ["Trim 1 mm", "Next day"] {
    tab.click(step)
    expect not tab.screen().contains("couldn't be read") and picture_top(tab) == under_warning
  }

  tab.click(css(".mound text", text: each("Bittern", "Alder")))
  closed = picture_top(tab)
  tab.reload()
  expect closed < under_warning and closed == picture_top(tab)
}

test "no gap is left by another press, by a later trim or after starting over" {
  set_time_limit(120s)
  tab = open_unreadable_garden()
  expect tab.count(css(".alert")) == 1
  ways: List<List<Text>> = [["Next day", "Trim 1 mm"], ["Trim 1 mm", "A bare bed", "Start over"]]
  for step in ways[each(0..2)] { tab.click(step) }
  tab.scroll_by(css("html"), 0, -2000)
  top = picture_top(tab)
  tab.reload()
  expect top == picture_top(tab)
}
