import json
import test_tabs { BrowserTab, css, open_blank_tab }
import ./rules/garden { Garden }

// Opens the page with this garden saved, or as a newcomer sees it.
pub fn open_garden(garden: Garden? = none) -> BrowserTab {
  tab = open_blank_tab()
  if garden is some(saved) { tab.store(:local, "garden", json.encode(saved)) }
  tab.visit("/")
  tab.set_frame_rate(5)
  tab
}

// The notes that the picture shows on its reeds, from the northwest corner on.
pub fn sung_notes(tab: BrowserTab) -> List<Text> { tab.texts(css(".song text")) }
