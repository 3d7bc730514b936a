stet 55 sha384:26ddffcae810c9e652173bd82c143449b901fbec22662ef3d37be99e9c436ea6b13803723d2f2c6d0cbd96cded67af8a

// All that this program may access. If its code needs more, stet check says what to add.
// Slips and sheets go beside the class's file, which can be anywhere, and a limit can't name an
// argument's folder. So the claims in src/main, src/storage and src/export say what is written.
limits src/main.stet
  may edit anything
