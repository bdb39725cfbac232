stet 55 sha384:26ddffcae810c9e652173bd82c143449b901fbec22662ef3d37be99e9c436ea6b13803723d2f2c6d0cbd96cded67af8a

// All that this program may access. If its code needs more, stet check says what to add.
limits src/main.stet
  may read args, /proc
  may edit $1, /dev/shm
  // Health messages arrive on an abstract Unix socket with a random name, which no list can hold.
  may listen on anything:0
  // That socket sends bookmarks to itself. Claims in src/main.stet and src/inbox.stet rule out
  // any other connection or destination.
  may connect to anything
  may run $2 *
  only src/inbox may use network except network.io
  only src/service may use exec.any_program, programs except ProcessControl
  only src/leftovers may use ProcessControl
