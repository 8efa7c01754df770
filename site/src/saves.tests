// Writes saved records for the page's tests. It has its own types, so that the tests would notice a
// change to the game's that lost what people have saved.
import json { Json }
import test_tabs { BrowserTab }

data Saved { by_patient: Map<Text, SavedBest> }
Saved is Json

pub data SavedBest { score: Int, stars: Int }
pub SavedBest is Json

const records_key = "molar.records"

// The key is a regular's name, such as "bramble", or else is like "walkin-417".
pub fn best(key: Str, score: Int, stars: Int) -> (Text, SavedBest) {
  (key, SavedBest { score, stars })
}

// The page takes this for another tab's save.
pub fn store_bests(tab: BrowserTab, bests: [(Text, SavedBest)], is_heard: Bool = true) {
  text = json.encode(Saved { by_patient: Map.of(bests, entry => entry) })
  tab.store(:local, records_key, text, is_heard: is_heard)
}

pub fn store_records_text(tab: BrowserTab, text: Str) { tab.store(:local, records_key, text) }
pub fn stored_records(tab: BrowserTab) -> Text? { tab.stored(:local, records_key) }
