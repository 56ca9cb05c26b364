stet 55 sha384:26ddffcae810c9e652173bd82c143449b901fbec22662ef3d37be99e9c436ea6b13803723d2f2c6d0cbd96cded67af8a

// All that this program may access. If its code needs more, stet check says what to add.
limits src/main.stet
  may listen on ($HOST or 127.0.0.1):($PORT or 8080)
  may connect to $DATABASE_URL

  // One file says which rows a statement can reach. Plain SQL can reach any.
  only src/access may use server/tables
  nobody may use db.unchecked

  // Only an agent's routes may take a caller of any role.
  only src/cleanup may use http.SignedIn.admit
  nobody may use http.Anyone.admit

  // Routes are added through src/routes, which refuses whatever a handler doesn't read.
  only src/routes may use server/verbs, http.Router.reads, http.Router.writes
  nobody may use http.Router.reads_with_access, http.Router.streams
  nobody may use http.Router.streams_with_access, http.Router.writes_stream
