// The questions that the page asks before a step that can't be undone.
//
// An answer is about the game as it stood when the question appeared, and not one that another tab
// moves on to meanwhile. So a yes comes back as the career that the player saw, and a no as none.
import widgets/dialog
import ./rules/career { Career, PendingResult }
import ./state

pub fn ask_to_give_up() -> Career? {
  await ask(
    "Give up the campaign that you've started?",
    detail: wording(state.career.pending_result()),
    accept: "Give it up",
    decline: "Keep it",
    is_destructive: true,
  )
}

table wording(pending: PendingResult) -> Str {
  :nothing         => ""
  :will_count      => "The votes are in, so its result will still count."
  :already_counted => "This deal has already counted against this mayor, so your record won't change."
}

pub fn ask_to_take_private_poll() -> Career? {
  await ask(
    "Take your private poll now?",
    detail: "You'll see the mayor's exact totals at the end of week {state.briefing.polls.size}. Once seen it's spent, and it's your only favor this week.",
    accept: "Take it",
    decline: "Not yet",
    is_destructive: false,
  )
}

fn ask(title: Str, detail: Str, accept: Str, decline: Str, is_destructive: Bool) -> Career? {
  seen = copy state.career
  is_sure = await dialog.confirm(
    title,
    detail: detail,
    accept: accept,
    decline: decline,
    is_destructive: is_destructive,
  )
  if is_sure { seen } else { none }
}
