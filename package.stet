stet 55 sha384:26ddffcae810c9e652173bd82c143449b901fbec22662ef3d37be99e9c436ea6b13803723d2f2c6d0cbd96cded67af8a

// All that this program may access.
limits src/main.stet
  may listen on ($HOST or 127.0.0.1):($PORT or 8080)
  may connect to $DATABASE_URL

  // One file says which rows a statement can reach.
  only src/access may use server/tables
  only src/settlement may use src/access.every_fitting, src/access.every_rental, src/access.every_line
  only src/settlement may use src/access.every_decision, src/access.every_dispute
  only src/settlement may use src/access.every_line_to_move
  only src/rentals may use src/access.rentals, src/access.rentals_to_sign
  only src/decisions may use src/settlement.facts_about
  only src/bills may use src/access.every_entry
  only src/settlement may use src/bills.post
  nobody may use db.unchecked
