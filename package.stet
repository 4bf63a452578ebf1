stet 55 sha384:26ddffcae810c9e652173bd82c143449b901fbec22662ef3d37be99e9c436ea6b13803723d2f2c6d0cbd96cded67af8a

// All that this program may access. If its code needs more, stet check says what to add.
limits src/main.stet
  may run nothing
  // Only the app makes valleys, and it hands each one straight to a Game, which hides the water.
  only src/app may use src/valley.generate
  // The view can't get around the app's steps, by starting an app or a game of its own.
  only src/main may use src/app.App.new
  only src/app may use src/app.App.in_valley
  only src/app, src/referee may use src/game.Game.new
  only src/app may use src/game.Game.with_money
  only src/app, src/referee may use src/game.Game.drill
  only src/app, src/referee may use src/game.Game.dig_well
