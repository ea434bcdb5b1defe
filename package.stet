stet 56 sha384:658c0ceddce032c2ec93ad0d6c2df790ca35b82e3f3ce2910de0543e517042ed50e513aa28f6096ac7d51be6bb79e9c1

// The sites that the page may load from or send to. It checks each address against this as it runs (stet doc NEEDS, Pages).
limits site
  may connect to self

  // Only the scales and the first flights find out how a chick is faring.
  only site/src/rules/notebook may use site/src/rules/chick.Chick.true_weight
  only site/src/rules/flight may use site/src/rules/chick.Chick.condition, site/src/rules/chick.Chick.average_bluff
  only site/src/rules/brood may use site/src/rules/chick.stet except site/src/rules/chick.Chick.true_weight, site/src/rules/chick.Chick.condition, site/src/rules/chick.Chick.average_bluff
  only site/src/app may use site/src/rules/flight.of_season

  // No view can weigh the chicks on the quiet, or run the clock of a copy of the season.
  only site/src/rules/season may use site/src/rules/notebook.Notebook.weigh
  only site/src/state/game, site/src/rules/diary may use site/src/rules/season.Season.tick
  only site/src/state/game may use site/src/rules/diary.Diary.replay

ui site/
