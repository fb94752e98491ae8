// A halal butcher's sourcing service. Any number of copies can share the database. NOTES.md has the
// rules that must hold, database.stet has the tables, and access.stet says who may do what.

import cores
import keys
import settings
import system
import server/config
import server/db { Db, Tx }
import server/http
import ./access { Role }
import ./accounts
import ./batches
import ./certificates
import ./customers
import ./database
import ./directory
import ./notice_pages
import ./notices
import ./orders
import ./register
import ./reports
import ./suspensions

// These claims hold of every route, including one that's added later. A `never uses` claim lists
// the only code that may reach some rows, and any function of access.stet in that list only makes
// them read-only. A `before` claim says what has to come first in the same transaction.

// ## An order gets only a covered batch

// A new order has no batch, and every change to one goes through `save`.
claim never uses access.orders_to_change except [access.orders, orders.place_order, orders.save]

claim before orders.save(_, _, _, changed) inside db.change {
  changed.order.batch_id is none or orders.is_shown_covered(changed)
}

// ## A batch's steps tell its whole story

// Steps are saved only if the batch's whole list then passes the check on a new batch.
claim never uses access.steps_to_add except [batches.save_steps]

claim before batches.save_steps(_, _, _, earlier, added) inside db.change {
  batches.is_whole_story(earlier + added)
}

// A step is deleted only if it's the last, and not the slaughter. What's left then passes that
// check too, by `handling.first_steps_tell_a_whole_story`.
claim never uses access.steps_to_take_back except [batches.delete_step]

claim before batches.delete_step(_, _, batch_id, position) inside db.change {
  batches.is_shown_removable(batch_id, position)
}

// ## A notice gains just the orders that lost their coverage

claim never uses access.notices_to_add except [notices.add_lines]
claim before notices.add_lines(_, _, lines) inside db.change { notices.are_shown_exact(lines) }

// ## The notices follow every change to what's covered
// An order's coverage rests on the suspensions, the verified certificates, its customer's bodies
// and its batch's steps. Only these functions change those, and each has its own claim that it
// brings the notices up to date. Two have no need to: `reject` deletes an entry that never counted,
// and `add_batch` enters a batch that has no orders.

claim never uses access.suspensions_to_change except [suspensions.suspend, suspensions.amend]
claim never uses access.certificates_for_staff except [certificates.verify, certificates.reject]
claim never uses access.acceptances_to_change except [access.acceptances, customers.set_accepted]
claim never uses access.steps_to_add except [batches.add_batch, batches.add_steps]
claim never uses access.steps_to_take_back except [batches.take_back_step]

// ## Changes take turns, so that a busy shop can't hold off a notice
// If a change read the suspensions and committed while one was being saved, that one might have to
// start again. register.stet has the two locks that prevent it.

// A change to the register or to a batch's steps runs alone.
claim before notices.find_exposed inside db.change { register.lock_to_change returned _ }
claim before notices.find_allocated_by_batch inside db.change { register.lock_to_change returned _ }

// A change of bodies, an allocation and a delivery wait for those, but not for each other.
claim before notices.find_allocated_by_customer inside db.change {
  register.lock_to_rely_on returned _
}

claim before orders.save(_, _, _, changed) inside db.change {
  changed.order.batch_id is none or register.lock_to_rely_on returned _
}

// Any other change that reads the suspensions has one of the locks.
claim before access.suspensions_to_rely_on inside db.change {
  register.lock_to_rely_on returned _ or register.lock_to_change returned _
}

// These routes read them with no lock, since they save nothing.
claim never uses access.suspensions_for_staff except [
  suspensions.list_suspensions,
  suspensions.show_suspension,
  notice_pages.list_lines,
  notice_pages.list_customers,
]

// ## Only one route lets a customer write to their own account

claim never uses access.customers_to_change except [access.customers, customers.set_contact]

// ## The server

fn add_routes(edit router: http.Router<Text>) {
  accounts.add_routes(edit router)
  directory.add_routes(edit router)
  certificates.add_routes(edit router)
  batches.add_routes(edit router)
  customers.add_routes(edit router)
  orders.add_routes(edit router)
  suspensions.add_routes(edit router)
  notice_pages.add_routes(edit router)
  reports.add_routes(edit router)
  router.health("/healthz", () => true)
}

// HOSTS lists the names that the server answers to, and DATABASE_URL names the database.
fn main() {
  system.private_file_modes()  // so that this machine's other users can't read what it saves
  host = settings.host("HOST") else "127.0.0.1"
  port = settings.port("PORT") else 8080
  admin_token = Keys.get("ADMIN_TOKEN") else fail config.invalid("ADMIN_TOKEN", "it isn't set")
  if not keys.has_min_size(admin_token, 16) {
    fail config.invalid("ADMIN_TOKEN", "it's under 16 bytes, so it could be guessed")
  }

  // A request may compute for `cpu` between statements, and 40 times that in all, which outlasts
  // its 30 s. It has to stay well under the 3 s for which a transaction may be idle.
  http_config = http.Config { max_body: 65_536, cpu: 1s, staff_role: Int(Role.staff) }

  // Check the settings first, since a migration can't be undone.
  http_config.validate(host)

  // Transactions behave as if they ran one at a time, across all copies of the server. So what a
  // handler has checked is still true when it commits.
  var opened = db.open_from_settings(db.all_serializable())

  // An allocation that has waited for a long notice no longer gets to run alone if it keeps
  // conflicting, so it needs more tries than the usual ten.
  opened.max_attempts = 30
  opened.migrate<database.Migrations>()

  // Up to four cores serve requests. They share what's created above, and the database's
  // connections. Each has its own copy of anything that's created inside this call.
  cores.each(config.core_count(port), _ => {
    with Db = opened {
      http.serve(
        host,
        port,
        http_config,
        request => access.sign_in(request, admin_token),
        http.json_errors,
        add_routes,
      )
    }
  })
}
