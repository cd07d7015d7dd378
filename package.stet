stet 55 sha384:26ddffcae810c9e652173bd82c143449b901fbec22662ef3d37be99e9c436ea6b13803723d2f2c6d0cbd96cded67af8a

// All that this program may access. If its code needs more, stet check says what to add.
// It can change nothing but the folder that --rescue names.
// With `may read args`, the runtime would check the whole path at every open, which takes minutes
// in a deep nest. All reads of the project start from its open top folder in any case.
limits src/main.stet
  may read anything
  may edit $--rescue
  only src/out may use files except files.read
