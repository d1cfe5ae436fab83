// Starts the server, which embeds the built page. Its settings are HOST, PORT, HOSTS, DATA,
// STET_BEHIND_PROXY, ADMIN_EMAIL, ADMIN_PASSWORD and those in mail_settings.stet.

import cores
import settings
import system
import server/backend
import server/built_page
import server/compression
import server/config
import server/earlier_pages
import server/http
import server/members
import server/private_rows
import server/saved_state
import ./access
import ./people
import ./records
import ./reminders
import ./routes
import ./rules
import ./secrecy  // so that it's proved
import ./state { database }
import ./statements

// Nothing else can look inside a saved statement, through any helper. The first of these is for its
// witness, the second is for an archivist, and the third is a rule.
claim never uses private_rows.read_as except [
  access.open_statement,
  access.evidence_on,
  rules.are_acceptances_supported,
]

// Nor can it be read as if for an index, or be compared with a guess.
claim never uses private_rows.Private.read_for_index
claim never uses private_rows.Private.new except [statements.answer]

// That rule's answer would tell what the witnesses said, so only the check of each change may ask
// it. There it's proved to be always true.
claim never uses rules.are_acceptances_supported except [state.State.rules]

// Nothing else can read whose word a credit rests on, not even a search or a count.
claim never uses records.Credit.vouchers except [
  access.visible_vouchers,
  access.vouchers,
  access.evidence_on,
  rules.are_acceptances_supported,
]

claim never uses records.Claim.vouchers except [
  access.claim_vouchers,
  access.evidence_on,
  rules.are_acceptances_supported,
]

// Nor whom a reminder went to, which shows who had answered.
claim never uses records.Recipients.names except [access.recipients]
claim never uses records.Recipients.new except [reminders.send]

// Nothing else can give an account a role, and that never makes an archivist of a claimant.
claim never uses members.set_role except [people.give_role]

fn main() {
  system.private_file_modes()  // so that this machine's other users can't read what it saves
  host = settings.host("HOST") else "127.0.0.1"
  port = settings.port("PORT") else 8080
  routes.config().validate(host)  // so that a bad setting stops it before it upgrades the data
  var page = built_page.load()
  with saved_state.Store = database.open(state.store_options) {
    // After a deploy, a returning visitor then downloads only what has changed in the scripts.
    earlier_pages.remember(edit page, database.upload_folder().path)
    people.add_first_archivist()

    // Up to four cores serve requests. They share what's provided above, and each has its own
    // copy of anything that's created inside this call (stet doc SERVICE.cores).
    cores.each(config.core_count(port), _ => {
      http.serve(
        host,
        port,
        routes.config(),
        routes.identify,
        backend.error_response,
        store: database.upkeep(),
        router => {
          routes.add(edit router)

          router.public_page("GET /*", page)
          router.health("/healthz", () => true)
        },
        order: compression.Gzipped(),
      )
    })
  }
}
