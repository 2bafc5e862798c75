import test_tabs { css, open_tab, wait }
import ../helpers { aim_sorrel, date_and_lines, offers_for, open_garden, panel, saved_garden }
import ../rules/samples

with test_tabs

test "no day can be passed while a reed is ready, in any tab or after a reload" {
  (first, second) = (open_garden(), open_tab("/"))
  aim_sorrel(first)
  first.click("Next week")
  waiting = saved_garden(first)
  if each(false, true) { first.reload() }
  for tab in [first, second] {
    tab.press("n")
    expect tab.is_disabled("Next day") and tab.is_disabled("Next week")
    expect date_and_lines(tab) == ["Week 1, day 4", "Sorrel is ready to pinch."]
    expect saved_garden(tab) == waiting
  }

  second.click("Pinch the tip")
  first.press("n")
  expect date_and_lines(first) == ["Week 1, day 5"] and not first.is_disabled("Next day")
}

test "the N key leaves the news up while the days wait" {
  tab = open_garden()
  for step in ["Row 1, plot 1: bare", "Sow Fen horn", "Row 4, plot 2: Sorrel"] { tab.click(step) }
  aim_sorrel(tab)
  tab.click("Next week")
  news = tab.texts(css(".news p"))
  tab.press("n")
  expect not news.is_empty() and tab.texts(css(".news p")) == news
}

test "drifting waits for a ready reed, and goes on a full three seconds after" {
  tab = open_garden()
  aim_sorrel(tab)
  tab.click("Let days drift")
  wait(20s)
  expect tab.texts(css("#date")) == ["Week 1, day 4"] and tab.is_checked("Let days drift")
  tab.click("Drop the aim")
  wait(2900ms)
  expect date_and_lines(tab) == ["Week 1, day 4"]
  wait(1100ms)
  expect date_and_lines(tab) == ["Week 1, day 5"] and panel(tab).stem == "42.8 cm, 3 joints"
  tab.click("Sip")
  expect tab.texts(css("#soil")) == ["Water in the soil: 1 sip"]
}

test "two tabs that drift at once both stop on the morning that a reed is ready" {
  (first, second) = (open_garden(), open_tab("/"))
  aim_sorrel(first)
  for tab in [first, second] { tab.click("Let days drift") }
  wait(20s)
  for tab in [first, second] {
    expect date_and_lines(tab) == ["Week 1, day 4", "Sorrel is ready to pinch."]
    expect panel(tab).stem == "42.2 cm, 3 joints"
  }
}

test "each ready reed has its line, and the days wait for the last of them" {
  tab = open_garden(samples.ready_flutes(2))
  expect date_and_lines(tab)
    == ["Week 1, day 1", "Egret 2 is ready to pinch.", "Tansy 2 is ready to pinch."]
  for step in ["Tansy 2 is ready to pinch.", "Pinch the tip"] { tab.click(step) }
  expect date_and_lines(tab) == ["Week 1, day 1", "Egret 2 is ready to pinch."]
    and tab.is_disabled("Next day")
}

test "a ready reed's line opens Tend, whichever reed was chosen, and leaves the pinch to be made" {
  tab = open_garden()
  _ = offers_for(tab, "Curlew", "octave")
  for step in ["C♯5 +13¢ today", each("Row 4, plot 4: Alder", "Row 4, plot 2: Sorrel"), "Breed"] {
    tab.click(step)
  }

  waiting = saved_garden(tab)
  expect not tab.is_visible("Pinch the tip")
  tab.click("Sorrel is ready to pinch.")
  expect tab.texts(css("aside h2, [role=tab][aria-selected=true]")) == ["Sorrel", "Tend"]
  expect tab.is_visible("Pinch the tip") and saved_garden(tab) == waiting
}

test "the lines are on the screen beside the day buttons, even for a whole bed on a phone" {
  set_time_limit(120s)
  tab = open_garden(samples.ready_flutes(each(1, 20)))
  for width in [350, 390, 820, 1100, 1280] {
    tab.resize(width, 800)
    tab.scroll_by(css("html"), 0, -2000)
    expect not tab.overflows_horizontally(css("html, .calendar, .ready-reeds"))
    (lines, button) = (tab.bounding_box(css(".ready-reeds")), tab.bounding_box("Next week"))
    expect lines.height >= 26.0 and lines.y >= 0.0 and lines.y + lines.height <= 800.0
    expect lines.y - 20.0 < button.y + button.height and button.y < lines.y + lines.height + 20.0
  }
}
