stet 55 sha384:26ddffcae810c9e652173bd82c143449b901fbec22662ef3d37be99e9c436ea6b13803723d2f2c6d0cbd96cded67af8a

// All that this program may access.
limits src/main.stet
  may listen on ($HOST or 127.0.0.1):($PORT or 8080)
  may connect to $DATABASE_URL

  // One file says which rows a statement can reach.
  only src/access may use server/tables
  only src/rentals may use src/access.rentals, src/access.rentals_to_sign
  nobody may use db.unchecked

  // Settlement reads everyone's rows, and each part of it gets just the tables that it searches.
  only src/settlement/charges, src/settlement/linking, src/settlement/nearby may use src/access.every_line
  only src/settlement/facts, src/settlement/nearby, src/settlement/rematching may use src/access.every_fitting
  only src/settlement/facts, src/settlement/nearby may use src/access.every_rental, src/access.every_dispute
  only src/settlement/facts may use src/access.every_decision
  only src/decisions, src/settlement/by_hand, src/settlement/moves, src/settlement/rematching may use src/settlement/facts.about

  // One file moves lines and posts to bills.
  only src/settlement/moves may use src/access.every_line_to_move, src/bills.post
  only src/bills may use src/access.every_entry
