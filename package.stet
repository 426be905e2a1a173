stet 55 sha384:26ddffcae810c9e652173bd82c143449b901fbec22662ef3d37be99e9c436ea6b13803723d2f2c6d0cbd96cded67af8a

// All that this program may access. If its code needs more, stet check says what to add.
limits src/main.stet
  // It writes only the pins file and the .unsaved names beside it, but a limit can't name those in
  // whatever folder --pins leads to. So the writing is kept to one module, and main.stet claims more.
  may edit anything
  only src/saving, test/run may use files except files.read
