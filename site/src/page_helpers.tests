import test_tabs { BrowserTab, css }
import ./dice { Color }
import ./die { Face, all_faces }

pub fn roll(tab: BrowserTab) { tab.click(css("#roll")) }

// The faces that are drawn as still being on a die.
pub fn faces_left(tab: BrowserTab, color: Color) -> List<Face> {
  all_faces.filter(face => tab.count(css("#die-{color.name} .faces [aria-label='{face}']")) == 1)
}
