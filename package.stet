stet 55 sha384:26ddffcae810c9e652173bd82c143449b901fbec22662ef3d37be99e9c436ea6b13803723d2f2c6d0cbd96cded67af8a

// All that this program may access. If its code needs more, stet check says what to add.
limits src/main.stet
  // `update` locks the folder that its patch is in, which counts as editing it, and no limit can
  // name the folder above an option's file. So the claims at the top of src/main.stet say which
  // files it reads and writes.
  may edit anything
  only src/main, src/outputs, src/decoded may use files except files.read
  only src/main, src/outputs, src/decoded, src/artwork may use files.read
  nobody may use system.any_path
