stet 55 sha384:26ddffcae810c9e652173bd82c143449b901fbec22662ef3d37be99e9c436ea6b13803723d2f2c6d0cbd96cded67af8a

// All that this program may access.
limits src/main.stet
  may listen on ($HOST or 127.0.0.1):($PORT or 8080)
  may connect to $DATABASE_URL

  // One file says which rows a statement can reach.
  only src/access may use server/tables
  nobody may use db.unchecked

  // A route takes one of that file's callers, which check that the token is still the account's.
  only src/access may use http.SignedIn.admit, http.IfSignedIn.admit, http.MaybeStaff.admit, verbs.HasRole.admit

  // A request is only read through its handler's parameters, one of which is declared there.
  only src/inputs may use http.Request.any_sent

  // A file only comes from its tables, so an action can't swap it for one that breaks the rules.
  only src/storage may use src/rules/file.File.restore
