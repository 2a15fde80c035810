// Starts the server, which embeds the built page. Its settings are HOST, PORT, HOSTS, DATA,
// STET_BEHIND_PROXY, ADMIN_EMAIL, ADMIN_PASSWORD and those in mail_settings.stet.

import cores
import settings
import system
import server/backend
import server/built_page
import server/compression
import server/config
import server/earlier_pages
import server/http
import server/members
import server/password_reset
import server/saved_state
import ./anonymity  // A release proves the modules that are imported.
import ./answers
import ./days
import ./flags
import ./people
import ./reminders
import ./reports
import ./routes
import ./state { database }

// Nothing else can find out who flagged or reported a container, apart from State's rules.
claim never uses state.State.is_flagger except [
  flags.mine,
  flags.take_back,
  reports.mine,
  reports.withdraw,
]

// Nothing else can ask whether someone other than the caller is a possible owner.
claim never uses state.State.last_day_to_mail except [reminders.queue_if_due, reminders.send_queued]
claim never uses state.State.was_mailed except [reminders.send_queued]

// Nothing else answers "Not mine", and these two claim just what they answer.
claim never uses state.State.answer_not_mine except [answers.say_not_mine, answers.set_long_leave]

// Nothing else changes anyone's days away, and these two claim just which days they change.
claim never uses state.State.set_away except [days.set_away, days.set_stretch]

// Nothing else disables an account or starts a pause, and this one claims that they go together.
claim never uses members.disable except [people.set_disabled]
claim never uses state.State.start_pause except [people.set_disabled]

// Nothing else sends an invitation or gives a role, so each invitation has a sender, and ends when
// they're demoted.
claim never uses password_reset.invite except [people.Invitation.save]
claim never uses members.set_role except [people.Invitation.save, people.set_role]

fn main() {
  system.private_file_modes()  // so that this machine's other users can't read what it saves
  host = settings.host("HOST") else "127.0.0.1"
  port = settings.port("PORT") else 8080
  routes.config().validate(host)  // so that a bad setting stops it before it upgrades the data
  var page = built_page.load()
  with saved_state.Store = database.open(state.store_options) {
    // After a deploy, a returning visitor then downloads only what has changed in the scripts.
    earlier_pages.remember(edit page, database.upload_folder().path)
    people.add_first_admin()

    // Up to four cores serve requests. They share what's provided above, and each has its own
    // copy of anything that's created inside this call (stet doc SERVICE.cores).
    cores.each(config.core_count(port), _ => {
      http.serve(
        host,
        port,
        routes.config(),
        routes.identify,
        backend.error_response,
        store: database.upkeep(),
        router => {
          routes.add(edit router)

          router.public_page("GET /*", page)
          router.health("/healthz", () => true)
        },
        order: compression.Gzipped(),
      )
    })
  }
}
