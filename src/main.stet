// Starts the server, which embeds the built page. Its settings are HOST, PORT, HOSTS, DATA,
// STET_BEHIND_PROXY, ADMIN_EMAIL, ADMIN_PASSWORD and those in mail_settings.stet.

import cores
import settings
import system
import server/backend
import server/built_page
import server/compression
import server/config
import server/earlier_pages
import server/http
import server/private_rows
import server/saved_state
import ./access
import ./inbox
import ./people
import ./reviews
import ./routes
import ./saved/question
import ./search
import ./state { database }
import ./subjects
import ./threads

// Nothing else can look at a reply's words, or at a steward's note on it.
claim never uses private_rows.read_as except [access.read_reply]
claim never uses private_rows.Private.read_for_index

// Nor at an addition's words.
claim never uses question.Addition.words except [access.read_addition]

// They leave only in a thread, and only by these queries, which each claim what they show to whom.
// A search reads them too, but gives back only whether they matched, and whose reply did.
claim never uses access.read_reply except [threads.thread, search.find]
claim never uses access.read_addition except [threads.thread, search.find]
claim never uses threads.thread except [threads.one, inbox.mine, reviews.queue]

fn main() {
  system.private_file_modes()  // so that this machine's other users can't read what it saves
  host = settings.host("HOST") else "127.0.0.1"
  port = settings.port("PORT") else 8080
  routes.config().validate(host)  // so that a bad setting stops it before it upgrades the data
  var page = built_page.load()
  with saved_state.Store = database.open(state.store_options) {
    // After a deploy, a returning visitor then downloads only what has changed in the scripts.
    earlier_pages.remember(edit page, database.upload_folder().path)
    people.add_first_admin()
    subjects.add_first_subjects()

    // Up to four cores serve requests. They share what's provided above, and each has its own
    // copy of anything that's created inside this call (stet doc SERVICE.cores).
    cores.each(config.core_count(port), _ => {
      http.serve(
        host,
        port,
        routes.config(),
        routes.identify,
        backend.error_response,
        store: database.upkeep(),
        router => {
          routes.add(edit router)

          router.public_page("GET /*", page)
          router.health("/healthz", () => true)
        },
        order: compression.Gzipped(),
      )
    })
  }
}
