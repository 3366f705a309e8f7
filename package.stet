stet 55 sha384:26ddffcae810c9e652173bd82c143449b901fbec22662ef3d37be99e9c436ea6b13803723d2f2c6d0cbd96cded67af8a

// All that this program may access. If its code needs more, stet check says what to add.
limits src/main.stet
  // The book can be anywhere, and its path is remembered from an earlier run.
  may read anything
  may edit $HOME/large-print.pdf, $HOME/.local/state/reading, $XDG_STATE_HOME/reading
  only src/source may use system.any_path
