stet 55 sha384:26ddffcae810c9e652173bd82c143449b901fbec22662ef3d37be99e9c436ea6b13803723d2f2c6d0cbd96cded67af8a

// All that this program may access. If its code needs more, stet check says what to add.
// With a list of places on either `may` line, such as `args` or `$--rescue`, the runtime would check
// the whole path at every open, which takes minutes in a deep nest, even for a survey. So it's the
// claims in src/main.stet and src/out.stet that keep all writes to OUT.
limits src/main.stet
  may read anything
  may edit anything
  only src/out may use files except files.read
