stet 55 sha384:26ddffcae810c9e652173bd82c143449b901fbec22662ef3d37be99e9c436ea6b13803723d2f2c6d0cbd96cded67af8a

// All that this program may access. If its code needs more, stet check says what to add.
limits src/main.stet
  may listen on ($HOST or 127.0.0.1):($PORT or 8080)
  may read $BACKUP_SENT
  // `including` lets an operator link a subfolder to another disk, which they name in MORE_DATA.
  may edit ($DATA or data) including $MORE_DATA

  // Once a link exists, only the modules that ask its owner can move an item, show one or lift an
  // exclusion.
  only src/placing may use src/tree.Tree.put, src/tree.Tree.remove
  only src/placing, src/lifting may use src/sights.Sights.show
  only src/lifting may use src/state.State.lift
  only src/exclusion_routes may use src/lifting.lift
  only src/sharing may use src/sights.Sights.start_link
  nobody may use saved_state.Tx.skip_proof

  // Sweeping always checks first that the link has ended.
  only src/sweeping may use src/sights.Sights.sweep

  // An expiry changes only by the route that's for that.
  only src/expiry_routes may use src/state.State.set_expiry
