stet 56 sha384:658c0ceddce032c2ec93ad0d6c2df790ca35b82e3f3ce2910de0543e517042ed50e513aa28f6096ac7d51be6bb79e9c1

// The sites that the page may load from or send to. It checks each address against this as it runs (stet doc NEEDS, Pages).
limits site
  may connect to self

  // The mayor could find the deal by trying each one, even in a table that's made at build time,
  // where no claim looks. So each way to deal cards is kept to the module that's next in line.
  only site/src/rules/game may use random.new, random.stream, site/src/rules/campaign.Campaign.new
  only site/src/rules/campaign may use site/src/rules/deck.Deck.shuffled
  only site/src/rules/career, site/src/state may use site/src/rules/game.Game.new
  only site/src/state may use site/src/rules/career.Career.begin
  only site/src/navigation may use site/src/state.begin_as_seen

  // An answer is about the game as it stood when the question appeared. One module keeps that for
  // each question, so no other can ask one of its own.
  only site/src/questions may use widgets/dialog.confirm

ui site/
