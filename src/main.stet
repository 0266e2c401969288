// A brokerage's service that follows a home inspection's repair requests to closing day. Any number
// of copies can share the database. NOTES.md lists the rules that must always hold.

import cores
import keys
import settings
import system
import server/config
import server/db { Db }
import server/http
import ./access { Login }
import ./accounts
import ./closing
import ./database
import ./deals
import ./health
import ./negotiation
import ./requests
import ./rules/file { File }
import ./storage
import ./work

// No route writes to a deal's file but by the actions in src/rules/file/.
claim never uses Db.write except [
  storage.change,
  deals.open_deal,
  accounts.add_account,
  accounts.replace_token,
]

// No route acts in anyone's name but its caller's.
claim before File.revise(_, who, _, _) inside db.change { is_caller(who) }
claim before File.request(_, who, _, _) inside db.change { is_caller(who) }
claim before File.drop_line(_, who, _, _) inside db.change { is_caller(who) }
claim before File.offer(_, who, _, _, _) inside db.change { is_caller(who) }
claim before File.sign(_, who, _, _) inside db.change { is_caller(who) }
claim before File.decline(_, who, _) inside db.change { is_caller(who) }
claim before File.withdraw(_, who, _) inside db.change { is_caller(who) }
claim before File.add_receipt(_, who, _, _) inside db.change { is_caller(who) }
claim before File.void_receipt(_, who, _, _) inside db.change { is_caller(who) }
claim before File.add_walkthrough(_, who, _, _) inside db.change { is_caller(who) }
claim before File.concede(_, who, _, _) inside db.change { is_caller(who) }
claim before File.close(_, who, _, _, _) inside db.change { is_caller(who) }

spec fn is_caller(who: Int) -> Bool {
  any access.Party.admit returned party { party.account_id == who }
}

fn add_routes(edit router: http.Router<Login>, opened: db.Database) {
  from opened

  accounts.add_routes(edit router)
  deals.add_routes(edit router)
  requests.add_routes(edit router)
  negotiation.add_routes(edit router)
  work.add_routes(edit router)
  closing.add_routes(edit router)
  router.health("/healthz", () => health.can_reach(opened))
}

// HOSTS lists the names that the server answers to, and DATABASE_URL names the database.
pub fn main() {
  system.private_file_modes()
  host = settings.host("HOST") else "127.0.0.1"
  port = settings.port("PORT") else 8080
  admin_token = Keys.get("ADMIN_TOKEN") else fail config.invalid("ADMIN_TOKEN", "it isn't set")
  if not keys.has_min_size(admin_token, 16) {
    fail config.invalid("ADMIN_TOKEN", "it's under 16 bytes, so it could be guessed")
  }

  http_config = http.Config { max_body: 65_536, staff_role: access.admin_rank }

  // Check the settings first, since a migration can't be undone.
  http_config.validate(host)

  // Transactions behave as if they ran one at a time, across all copies of the server. So what a
  // handler has checked is still true when it commits.
  var opened = db.open_from_settings(db.all_serializable())
  opened.migrate<database.Migrations>()

  cores.each(config.core_count(port), _ => {
    with Db = opened {
      http.serve(
        host,
        port,
        http_config,
        request => access.sign_in(request, admin_token),
        http.json_errors,
        router => add_routes(edit router, opened),
      )
    }
  })
}
