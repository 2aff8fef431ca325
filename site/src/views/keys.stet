// The keyboard's way to play. No two districts have the same number of seats, so that's their key.
import widgets/shortcuts
import ../navigation
import ../rules/favor { CardFavor }
import ../rules/island { District }
import ../state
import ../week
import ./hand

type Command =
  | pick(place: Int)
  | send(District)
  | favor(CardFavor)
  | private_poll
  | undo
  | start_week_over
  | put_down
  | end_week

const card_keys: List<Text> = ["a", "s", "d", "f", "g"]

fn command(id: Command, label: Str, keys: Str) -> shortcuts.Command<Command> {
  shortcuts.Command { id, label, keys: shortcuts.Keys.of(keys) else panic("that isn't a key") }
}

fn commands() -> List<shortcuts.Command<Command>> {
  List.filled_by(card_keys.size, i => command(:pick(i), "Pick card {i + 1}", card_keys[i]))
    + District.all.map(it => command(:send(it), "Play it in {it.title}", "{it.seats}"))
    + [
      command(:favor(:band), "Put on or move the brass band", "b"),
      command(:favor(:hush_up), "Put on or move the hush-up", "h"),
      command(:private_poll, "Take the private poll", "p"),
      command(:undo, "Take back the last card", "z"),
      command(:start_week_over, "Start the week over", "x"),
      command(:put_down, "Put the card down", "escape"),
      command(:end_week, "End the week", "e"),
    ]
}

var listener = shortcuts.Listener()

pub fn press(event: KeyEvent) {
  if not navigation.is_playing or state.game.stage() != :campaigning { return }
  pressed = @listener.press(event, commands()) else return
  match pressed {
    :pick(place) => week.press_card(state.briefing.hand[place])
    :send(district) => week.lay_in(district)
    :favor(favor) => week.pass_favor_along(favor)
    :private_poll => week.take_private_poll()
    :undo => if state.game.plan.last() is some(move) { week.take_back(move.card) }
    :start_week_over => week.start_over()
    :put_down => week.put_down()
    :end_week => if week.is_full { hand.end_week() }
  }
}

pub view KeyHelp() {
  "Pick a card with "
  <Key name="a"/>
  " to "
  <Key name="g"/>
  " along the home row, and play it by typing the district's seats. "
  <Key name="z"/> " takes one back, " <Key name="x"/> " starts the week over, and "
  <Key name="e"/> " ends it. "
  <Key name="b"/> " puts the band on your last card, and " <Key name="h"/>
  " the hush-up. Press again to move it along, and at last to take it off. "
  <Key name="p"/> " asks for the private poll."
}

view Key(name: shortcuts.Keys) { <shortcuts.KeyCaps keys={name}/> }
