// The game that's being played and the record, which are saved at every change.
import storage
import widgets/toasts
import ./rules/career { Career, Step }
import ./rules/game { Deal, Game }
import ./rules/outlook
import ./rules/rival { Mayor }
import ./week { put_down }

const out_of_date = "That didn't go through. The game may have changed in another tab."

live saved = storage.slot("career", Career(), from_text: Career.load, on.outside_change: put_down())
pub live career = @saved.value
pub live is_save_refused = @saved.is_unreadable

// Until there's a game, only the title screen is drawn, and it takes nothing from this stand-in.
pub live game = @career.game else Game(1, :plumb)
pub live briefing = @game.briefing()
pub live outlooks = outlook.outlooks(@briefing, @game.plan)

// Every change to the save is made here. `attempt` gets the newest save, and refuses if that isn't
// what the player has seen. The page offers only what the rules allow, so a refusal means that
// another tab has moved on. This one has caught up by then, and so may be on any screen.
fn change(attempt: pure fn(edit Career) -> Bool) -> ignorable Bool {
  put_down()
  is_changed = @saved.change(attempt)
  if not is_changed { toasts.show(out_of_date, kind: :warning) }
  is_changed
}

pub fn begin_as_seen(deal: Deal, mayor: Mayor, take seen: Career) -> Bool {
  change(it => it.begin(deal, mayor, seen))
}

pub fn play_as_seen(step: Step, take seen: Career) -> ignorable Bool {
  change(it => it.play(step, seen))
}

pub fn play(step: Step) -> ignorable Bool { play_as_seen(step, @career) }

pub fn end_week() { play(:end_week) }

pub fn open_box() { play(:open_box) }

pub fn finish() {
  seen = copy @career
  change(it => it.finish(seen))
}
