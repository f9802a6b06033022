// The game as the page shows it, which is a turn behind the save while the dice are in the air.
import ./dice { Throw }
import ./save
import ./week { Week }

// While the dice are rolling, the page goes on showing the week as it was `before`.
pub data Tumble { before: Week, showing: Throw, has_landed: Bool }

pub var tumble: Tumble? = none

pub live week = @tumble?.before else save.current.week
pub live best_cloud = save.current.best_cloud

// Even in the air, the dice only show faces that they have left.
pub fn show_tumble(before: Week, landing: Throw) {
  Window.scroll_into_view("stage")
  for _ in 0..5 {
    @tumble = Tumble { before, showing: before.dice.roll(landing.hand()), has_landed: false }
    await sleep(90ms)
  }

  @tumble = Tumble { before, showing: landing, has_landed: true }
  await sleep(450ms)
  @tumble = none
}
