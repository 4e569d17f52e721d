// How the page tests offer a board to merge, and read its review.
import json
import test_tabs { BrowserTab, css }
import ../rules/boards { Board }
import ./doing { give_file }
import ./storing { open_board }

pub fn offer(tab: BrowserTab, text: Str) { give_file(tab, "Merge…", text) }

pub fn review(mine: Board, theirs: Board) -> BrowserTab {
  tab = open_board(mine)
  offer(tab, json.encode(theirs))
  tab
}

pub fn sections(tab: BrowserTab) -> List<Text> { tab.texts(css(".review .choices h3")) }

// Each difference and the side that's chosen, such as "L3 “The 3-4-1 trick”: Mine".
pub fn chosen(tab: BrowserTab) -> List<Text> {
  labels = tab.texts(css(".difference legend .label"))
  subjects = tab.texts(css(".difference legend strong"))
  sides = tab.texts(css(".difference .whose:has(:checked)"))
  List.filled_by(labels.size, at => "{labels[at]} {subjects[at]}: {sides[at]}")
}

// The first difference is 1.
pub fn choose_theirs(tab: BrowserTab, place: Int) {
  tab.click(css(".difference:nth-of-type({place}) .side:last-child input"))
}

// Such as "L1: Proof written to Established".
pub fn forecast(tab: BrowserTab) -> List<Text> {
  (labels, badges) = (tab.texts(css(".forecast .label")), tab.texts(css(".forecast .standing")))
  List.filled_by(labels.size, at => "{labels[at]}: {badges[2 * at]} to {badges[2 * at + 1]}")
}
