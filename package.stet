stet 55 sha384:26ddffcae810c9e652173bd82c143449b901fbec22662ef3d37be99e9c436ea6b13803723d2f2c6d0cbd96cded67af8a

// All that this program may access. If its code needs more, stet check says what to add.
limits src/main.stet
  only src/main may use ports
  only src/world may use random
  only src/show, src/stage may use src/world.stet
  // These hold a world or lead to one, so the controller can't reach it through them either.
  only src/main, src/report, src/stage, src/trial may use src/show.stet
  only src/main, src/report, src/tuning may use src/trial.stet
  only src/main, src/report may use src/tuning.stet
  only src/main may use src/report.stet
  only src/main may use src/stage.stet
