stet 56 sha384:658c0ceddce032c2ec93ad0d6c2df790ca35b82e3f3ce2910de0543e517042ed50e513aa28f6096ac7d51be6bb79e9c1

// The sites that the page may load from or send to. It checks each address against this as it runs (stet doc NEEDS, Pages).
limits site
  may connect to self

  // No view or piece of advice can run a copy of the week ahead, to see what the providers will say.
  only site/src/rules/week, site/src/rules/solo may use site/src/rules/schedule.Schedule.new_mail
  only site/src/rules/lane may use site/src/rules/receiver.stet
  only site/src/rules/week, site/src/rules/solo may use site/src/rules/lane.Lane.advance
  only site/src/playing, site/src/rules/outcome may use site/src/rules/week.Week.advance_to
  only site/src/journal, site/src/rules/outcome may use site/src/rules/week.Week.replay
  only site/src/playing may use site/src/journal.Journal.replay
  only site/src/keeper may use site/src/playing.stet
  only site/src/desk may use site/src/keeper.save, site/src/keeper.take_lead
  only site/src/rules/week may use site/src/rules/solo.stet

  // A message's hidden mailbox could be found by comparing it with one that's made up.
  only site/src/rules/schedule may use site/src/rules/mail.Message.new

  // An alias could be unshuffled, so it's only for showing.
  only site/src/views/suppression_table may use site/src/rules/mail.Message.alias

ui site/
