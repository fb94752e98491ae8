// Who may reach what, and that no request gets a 500.
import json
import server/access_test { Customer }
import server/request_search
import ../main
import ./requests {
  Entry, accept, add_body, add_entry, add_party, add_premises, add_steps, deliver_on, enter_batch,
  handled, id_of, lift, listed, november, staff, take_back, with_server, withdraw,
}
import ./scene { certify, filled_order }

with main

fn with_common_body(scene: fn()) {
  with_server(() => {
    _ = add_body("HMC")
    scene()
  })
}

// A supplier and a caterer who deal only with each other, and have been through every route.
fn set_up_business(name: Str) -> Customer {
  (supplier, caterer) =
    (add_party("{name} meats", :supplier), add_party("{name} catering", :customer))
  (body_id, plant) = (listed(staff().get("/bodies"))[0], id_of(add_premises("{name} plant")))
  certificate = certify(Entry { body_id, premises_id: plant })
  _ = add_entry(Entry { body_id, premises_id: plant }.during(1, 9), by: supplier.client)
  _ = accept(caterer, [body_id])
  for day in [2, 3, 4] {
    steps = ["slaughter", "cutting", "storage"].map(activity => handled(activity, plant, day, 4))
    batch = id_of(enter_batch(supplier, "{name} {day}", steps))
    order = filled_order(caterer, batch)
    expect add_steps(batch, [handled("storage", plant, 4, 5)], by: supplier.client).status() == 200
    _ = caterer.client.get("/orders/{order}/coverage")
    if day == 2 {
      expect deliver_on(order, november(4)).status() == 200 and take_back(batch, 4).status() == 200
    }

    if day == 4 { _ = withdraw(batch, by: supplier.client) }
  }

  suspension = json.object().put("first_day", november(2)).put("reason", "Failed audit").finish()
  _ = lift(staff().post("/certificates/{certificate}/suspensions", suspension).int_at("id"), 2)
  Customer {
    people: [caterer.client, supplier.client],
    staff: [staff()],
    staff_only: [
      "/accounts",
      "/suspensions/*",
      "/withdrawals",
      "POST /bodies",
      "DELETE /certificates/:id",
      "/certificates/:id/verify",
      "/certificates/:id/suspensions",
      "DELETE /batches/:id/steps/:number",
      "/orders/:id/batch",
      "/orders/:id/deliver",
    ],
    refused: [
      (caterer.client, "/batches/*"),
      (caterer.client, "POST /premises"),
      (caterer.client, "POST /certificates"),
      (supplier.client, "/orders/*"),
      (supplier.client, "/customers/*"),
    ],
  }
}

// This finds each route by itself, including any that's added later.
test "each route keeps businesses apart" {
  set_time_limit(5m)
  access_test.run(with_common_body, set_up_business, [
    // The register is common to all, since one abattoir serves many suppliers.
    :shared_input("POST /batches", "premises_id"),
    :shared_input("POST /batches/:id/steps", "premises_id"),
    :shared("/bodies"),
    :shared("/premises"),
    :shared("/certificates"),
    :shared("GET /certificates/:id"),
    // A caterer is offered any supplier's batches, though only for an order of their own.
    :shared_reply("GET /orders/:id/offers"),
    // Trying this would sign the test's own people out. accounts.tests covers it.
    :untested("POST /accounts/:id/token"),
  ])
}

// The search sends requests only as `people`, and most of the writes are for staff.
fn set_up_with_staff(name: Str) -> Customer {
  Customer { people: [staff()] + set_up_business(name).people }
}

// Each seed takes about half a minute on Postgres, so all 128 would take too long.
type SearchSeed = request_search.Seed where it < 16

test "no sequence of requests gets a 500, or breaks one of the database's rules" (
  seed: SearchSeed,
) {
  set_time_limit(5m)
  request_search.run(
    with_common_body,
    seed,
    set_up_with_staff,
    except: ["POST /accounts/:id/token"],
    requests: 200,
  )
}
