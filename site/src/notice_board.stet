// Which of the game's notices are up, and when each of them goes. notices.stet draws them.
import ./save

// `damage_gone` is when a damaged save has been saved over or removed, in any tab.
pub type Occasion = roll | new_week | damage_gone

// A notice stays until it's dismissed, or until one of these occasions. `diary_kept` says that a
// diary wasn't torn out, because another tab had moved the week on.
pub table Notice | ends_on: List<Occasion> {
  damaged_save   | [:damage_gone]
  broken_link    | [:roll]
  diary_kept     | [:roll, :new_week]
}

var posted = Set<Notice>()

pub fn shows(notice: Notice) -> Bool { @posted.has(notice) }

pub fn post(notice: Notice) { @posted.add(notice) }

pub fn dismiss(notice: Notice) { _ = @posted.swap_remove(notice) }

pub fn clear_for(occasion: Occasion) {
  for notice in Notice.all {
    if notice.ends_on.has(occasion) { dismiss(notice) }
  }
}

// Each new damage is told of, even if the last notice was dismissed.
task follow_damage {
  restart on save.rescued_text

  if save.rescued_text is none { clear_for(:damage_gone) } else { post(:damaged_save) }
}
