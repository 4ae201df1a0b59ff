stet 55 sha384:26ddffcae810c9e652173bd82c143449b901fbec22662ef3d37be99e9c436ea6b13803723d2f2c6d0cbd96cded67af8a

// All that this program may access. If its code needs more, stet check says what to add.
limits src/main.stet
  // The save's lock is a file beside it. With --save that can be in any folder, which no narrower
  // line can name. The only paths that the game uses are the save, its lock, its folder and any
  // links that lead to it.
  may edit anything
  may run nothing
  only src/save_file may use files
