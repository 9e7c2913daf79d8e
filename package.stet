stet 55 sha384:26ddffcae810c9e652173bd82c143449b901fbec22662ef3d37be99e9c436ea6b13803723d2f2c6d0cbd96cded67af8a

// All that this program may access. If its code needs more, stet check says what to add.
limits src/main.stet
  may run nothing
  // Only main can print, and all it has of the game is the session's output.
  only src/main may use ports
  // Only the game can reach a round, and so choose whose hand is seen.
  only src/game may use src/round.stet
