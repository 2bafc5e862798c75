import test_tabs { BrowserTab, css, open_tab, role, wait }
import ../helpers { aim_sorrel, note_and_stem, open_garden, pair, panel, saved_garden, sung_notes }
import ../rules/postcard

with test_tabs

// A friend opens the link that the gardener copies, in a browser of their own.
fn follow_link(gardener: BrowserTab) -> BrowserTab {
  gardener.click("Copy a link for a friend")
  fragment = copy (gardener.copied() else "").cut('#').1 else panic("the link has no fragment")
  friend = open_tab("/#{fragment}", browser: "friend")
  friend.set_frame_rate(5)
  friend.click("Gusts")
  friend
}

test "a friend hears the garden, but can't tend it" {
  gardener = open_garden(pair())
  friend = follow_link(gardener)
  friend.click("Wind from the east")
  expect sung_notes(friend) == ["F3", "F4"]
  for control in ["Soak", "Pinch the tip", "Cut it down", "Next day", "A bare bed", "Breed"] {
    expect gardener.is_visible(control) and not friend.is_visible(control)
  }

  friend.click("Row 1, plot 1: bare")
  expect friend.is_visible("Nothing grows here. Choose a reed to meet it.")
}

test "a friend takes a seed home to a garden that's otherwise as it was" {
  friend = follow_link(open_garden(pair(age: 14)))
  friend.click("Take a seed home")
  friend.click("Go to your own")
  expect friend.count(css(".stalk")) == 10
  friend.click("Row 1, plot 1: bare")
  friend.click("Sow seed 1, From a friend's garden")
  expect friend.texts(css(".gene")) == ["Bore 75", "Flare 45", "Ribs 15", "Wall 55"]
}

test "the gardener is told that the link was copied" {
  tab = open_garden()
  tab.click("Copy a link for a friend")
  expect tab.is_visible("Link copied. Whoever opens it can hear your garden as it is today.")
  expect tab.copied()?.contains("#visit=") == true and not tab.screen().contains("wouldn't copy")
}

test "a reed gives a friend a seed from its 14th day, and not before" {
  gardener = open_garden()
  gardener.click("Next week")
  early = follow_link(gardener)
  expect panel(early).name == "Sorrel" and panel(early).stage == "Growing, 13 days old"
  expect early.is_visible("It's too young to give you a seed.")
  expect early.count(css("aside button")) == 0

  gardener.click("Next day")
  later = follow_link(gardener)
  expect not later.is_visible("It's too young to give you a seed.")
  later.click("Take a seed home")
  expect later.is_visible("The seed is in your tin, in your own garden.")
}

test "a visit changes nothing at home but the tin, which takes no more once it's full" {
  tab = open_garden(pair())
  tab.visit("/#visit={postcard.write(pair(age: 14))}")
  for key in ["w", "n"] { tab.press(key) }
  expect saved_garden(tab) == pair()
  for _ in 0..12 { tab.click("Take a seed home") }
  expect not tab.is_visible("Your tin is full.")
  tab.click("Take a seed home")
  expect tab.is_visible("Your tin is full.")
  home = saved_garden(tab) else panic("the garden is gone")
  expect home.plots == pair().plots and home.tin.size == 12
}

test "days don't drift by at home during a visit" {
  tab = open_garden()
  tab.click("Let days drift")
  tab.visit("/#visit={postcard.write(pair())}")
  wait(10s)
  tab.click("Go to your own")
  expect tab.is_visible("Week 1, day 1")
}

test "a damaged link says so, and shows the visitor's own garden" {
  tab = open_tab("/#visit=abc")
  expect tab.texts(role(:alert))
    == ["That link is damaged or cut short, so this is your own garden."]
  expect tab.count(css(".stalk")) == 10
}

test "a friend sees no aim, and can set none" {
  gardener = open_garden()
  aim_sorrel(gardener)
  gardener.click("Next week")
  friend = follow_link(gardener)
  expect panel(friend).name == "Sorrel" and panel(friend).stem == "42.2 cm, 3 joints"
  for part in [".aim-mark", ".ready-reeds button", "#aim", ".choices", ".offers"] {
    expect gardener.count(css(part)) == 1 and friend.count(css(part)) == 0
  }
}

test "a link shows the trims that were made before it was copied, and a friend can make none" {
  gardener = open_garden()
  for step in ["Row 4, plot 4: Alder", "Trim 1 mm", "Trim 1 cm"] { gardener.click(step) }
  friend = follow_link(gardener)
  gardener.click("Trim 1 mm")
  friend.click("Row 4, plot 4: Alder")
  expect note_and_stem(friend) == ("F4 −21¢", "48.8 cm, 4 joints")
  expect gardener.count(css(".trim")) == 2 and friend.count(css(".trim")) == 0
}

test "a link that was copied before there were aims still opens" {
  tab = open_tab(
    "/#visit=gd5AYWIHhwAz3WV2a0Kq1tPp7CbtYAUAAACCMEMzisHlaMA6AoRUD5OUGsi00RgoGBkYKAwZkAE"
  )
  expect tab.texts(css(".mound text")) == ["Bittern"]
  tab.click(css(".mound", text: "Bittern"))
  expect tab.texts(css("#note")) == ["A♭4 +17¢"] and tab.has_text(css("#stage"), "Growing")
  expect panel(tab).stem.starts_with("40.0 cm")
}

// Each has one dry flute that grew to 400 mm. The first has three holes at 200 mm, and the second
// has holes at 200 and 300, and a waxed one at 239.
test "a link to a reed whose holes are under 40 mm apart is damaged" {
  link = each(
    "gd5AYWIHhwAz3WV2a0Kq1tPp7CbtowL_bjujGMgAGMgAGMgAGCoAAACCMEMzisHlaMB88oRUD5OUGsi00RhLDxg3GC0ZkAE",
    "gd5AYWIHhwAz3WV2a0Kq1tPp7CbtowL_bjujGMgAGSwBABjvARgqAAAAgjBDM4rB5WjAfPKEVA-TlBrItNEYSw8YNxgtGZAB",
  )
  tab = open_tab("/#visit={link}")
  expect tab.texts(role(:alert))
    == ["That link is damaged or cut short, so this is your own garden."]
  expect tab.count(css(".stalk")) == 10
}

test "a link to a reed with holes at 240 and 200 mm opens, and sounds all three notes" {
  tab = open_garden()
  tab.visit(
    "/#visit=gd5AYWIHhwAz3WV2a0Kq1tPp7CbtogL_bjujGPAAGMgAGCoAAACCMEMzisHlaMB88oRUD5OUGsi00RhLDxg3GC0ZkAE"
  )
  tab.type("Wind strength", "100")
  expect not tab.is_checked("Gusts") and tab.count(role(:alert)) == 0
  expect tab.texts(css(".chord li")) == ["A4 −41¢", "F5 +4¢", "A♭5 +4¢"]
}
