// How the page tests read the board back.
import test_tabs { BrowserTab, css }

// The labels of the cards in a lane, such as "L3 L9".
pub fn lane(tab: BrowserTab, name: Str) -> Text {
  tab.texts(css("[data-lane={name}] .lemma .label")).join(" ")
}

// A card's standing and the reason for it.
pub fn verdict(tab: BrowserTab, id: Int) -> Text {
  tab.texts(css("#card-{id} .standing, #card-{id} .reason")).join(": ")
}

// The rows of a list in the details panel, such as "L4: Check “Contour integral”".
pub fn rows(tab: BrowserTab, list: Str) -> List<Text> {
  (labels, notes) = (tab.texts(css("{list} .label")), tab.texts(css("{list} small")))
  List.filled_by(labels.size, at => "{labels[at]}: {notes[at]}")
}

pub fn banner(tab: BrowserTab) -> Text {
  tab.texts(css(".banner strong, .banner .standing, .banner .tally")).join(", ")
}

pub fn standings(tab: BrowserTab, ids: [Int]) -> List<Text> {
  ids.flat_map(id => tab.texts(css("#card-{id} .standing")))
}

pub fn stage_of(tab: BrowserTab, id: Int, title: Str) -> Text {
  tab.click("Open L{id}")
  tab.value("Stage of {title}")
}
