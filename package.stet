stet 55 sha384:26ddffcae810c9e652173bd82c143449b901fbec22662ef3d37be99e9c436ea6b13803723d2f2c6d0cbd96cded67af8a

// All that this program may access. If its code needs more, stet check says what to add.
limits src/main.stet
  may read $1
  may edit anything  // PINS.draft is beside PINS, which may be in any folder.
  may run anything  // The editor is whatever VISUAL or EDITOR names.
  only src/editor may use programs, user.any_editor
  only src/editor, src/kept_text, src/pin_store may use files except files.read
  only src/editor, src/kept_text, src/log_file, src/pin_store, src/pipes, src/renaming may use files.read
