stet 55 sha384:26ddffcae810c9e652173bd82c143449b901fbec22662ef3d37be99e9c436ea6b13803723d2f2c6d0cbd96cded67af8a

// All that this program may access. If its code needs more, stet check says what to add.
limits src/main.stet
  // With a list here, the runtime checks each entry's whole path, and a deep tree takes minutes.
  may read anything

  // So the compiler keeps data from naming a file, and files from being used anywhere else.
  nobody may use other opt-outs
  only src/walk, src/mounts, src/removal may use files
