// Each test starts the server on a database as an older build left it. histories.tests also tries
// one upgrade against the model.
import sql
import server/db { Schema }
import server/test_db
import ../database { Migrations }
import ../main
import ./direct_sql { rule_against }
import ./requests {
  Entry, add_party, add_premises, add_steps, conflict, covered_again, covered_now, deliver_on,
  enter_batch, handled, id_of, listed, notice, november, offers, report_on, staff, suspend,
  suspensions_of, take_back, with_token,
}
import ./scene { Site, certify }

with main

// Adds the rows to a database that has had just the migrations before that one. A step's name is
// private to the library, so it's found by its statement.
fn with_database_before(migration: db.Step, inserts: [Sql], scene: fn()) {
  count = Migrations.steps.find_where(step => step.statement() == migration.statement())
    else panic("that isn't one of the migrations")
  test_db.run(main.main, Migrations.steps[..count], inserts: inserts, scene)
}

// ## The admin's token

test "the database ends a token that was stored for the admin, and takes no other" {
  inserts: [Sql] = [
    "insert into account (name, role, contact) values ('zara', 'staff', '')",
    "update account set token_hash = sha256(name::bytea)",
  ]

  with_database_before(database.end_admin_stored_token, inserts, () => {
    expect with_token("old admin", "admin").get("/me").status() == 401
    expect with_token("zara", "zara").get("/me").status() == 200
    expect rule_against("update account set token_hash = 'x' where id = 1")
      == "admin_has_no_stored_token"
  })
}

// ## Entries and bodies

test "a suspension that was stored before entry_only reaches its own entry alone" {
  inserts: [Sql] = [
    "insert into body (name) values ('HMC')",
    "insert into premises (name, address) values ('Plant', 'Bradford')",
    """
      insert into certificate (body_id, premises_id, number, activities, meats, first_day, last_day)
      select 1, 1, 'A-17', array['slaughter'], array[meat], '2026-01-01', '2026-12-31'
      from unnest(array['beef', 'lamb']) meat
      """,
    """
      insert into suspension (id, certificate_id, first_day, reason, recorded_by, rescinded_at)
      values (1, 1, '2026-01-01', '', 1, null), (2, 1, '2026-01-01', '', 1, now())
      """,
  ]

  with_database_before(database.add_suspension_entry_only, inserts, () => {
    expect staff().get("/suspensions/1").json_at("entry_only") == "true"
    expect suspensions_of(1) == [1, 2] and suspensions_of(2) == []
    expect rule_against("update suspension set entry_only = false where id = 1")
      == "suspension_keeps_its_reach"
    expect rule_against("update suspension set rescinded_at = null") == "suspension_only_shrinks"
  })
}

// Orders 1 to 4 are allocated under HMC, one to each caterer, and Noor's order 5 is delivered. Then
// Noor switches to HFA, Ann to no body and Bo to both. HFA's third suspension is the one to blame.
test "an upgrade lists the orders that a change of bodies had left off a notice" {
  inserts: [Sql] = [
    """
      insert into account (name, role, contact)
      select name, 'customer', '' from unnest(array['noor', 'ann', 'bo', 'cy']) name;
      insert into account (name, role, contact) values ('sam', 'supplier', '');
      insert into body (name) values ('HMC'), ('HFA');
      insert into premises (name, address) values ('Plant', 'Bradford');
      insert into certificate
        (body_id, premises_id, number, activities, meats, first_day, last_day, verified_by, verified_at)
      select id, 1, 'A-17', array['slaughter'], array['lamb'], '2026-01-01', '2026-12-31', 1, now()
      from body order by id;
      insert into batch (supplier_id, reference, meat) values (6, 'L1', 'lamb');
      insert into step values (1, 0, 'slaughter', 1, '2026-11-02', '2026-11-02');
      insert into acceptance select id, 1 from account where role = 'customer';
      insert into customer_order (customer_id, meat, details, status, batch_id, accepted_body_ids)
      select id, 'lamb', '', status, 1, array[1] from (
        values (2, 'allocated'), (3, 'allocated'), (4, 'allocated'), (5, 'allocated'), (2, 'delivered')
      ) placed (id, status);
      delete from acceptance where customer_id in (2, 3);
      insert into acceptance values (2, 2), (4, 2);
      insert into suspension (id, certificate_id, first_day, reason, recorded_by, rescinded_at)
      values (1, 2, '2026-11-01', '', 1, now()), (2, 2, '2026-11-03', '', 1, null),
        (3, 2, '2026-11-02', '', 1, null), (4, 2, '2026-11-01', '', 1, null)
      """,
  ]

  with_database_before(database.add_suspension_entry_only, inserts, () => {
    expect [1, 2, 3, 4].map(id => notice(id)) == [[], [], [1], []]
    expect covered_again(3) == [false]
  })
}

// ## Days of delivery, and steps

// Order 1 is delivered, order 2 is allocated, and order 3 is open. A suspension that has been
// rescinded lists the first two.
fn with_old_orders(scene: fn()) {
  inserts: [Sql] = [
    """
      insert into account (name, role, contact) values ('noor', 'customer', ''), ('sam', 'supplier', '');
      insert into body (name) values ('HMC');
      insert into acceptance values (2, 1);
      insert into premises (name, address) values ('Abattoir', 'Skipton'), ('Store', 'Bradford');
      insert into certificate
        (body_id, premises_id, number, activities, meats, first_day, last_day, verified_by, verified_at)
      select 1, id, 'A-17', array['slaughter', 'storage'], array['lamb'], '2026-01-01', '2026-12-31', 1, now()
      from premises order by id;
      insert into batch (supplier_id, reference, meat) values (3, 'L1', 'lamb');
      insert into step values
        (1, 0, 'slaughter', 1, '2026-11-02', '2026-11-02'), (1, 1, 'storage', 2, '2026-11-02', '2026-11-05');
      insert into customer_order (customer_id, meat, details, status, batch_id, accepted_body_ids)
      values (2, 'lamb', '', 'delivered', 1, array[1]), (2, 'lamb', '', 'allocated', 1, array[1]),
        (2, 'lamb', '', 'open', null, null);
      insert into suspension (id, certificate_id, first_day, reason, recorded_by, rescinded_at)
      values (1, 2, '2026-11-05', '', 1, now());
      insert into notice values (1, 1, 1, array[1]), (1, 2, 1, array[1])
      """,
  ]

  with_database_before(database.add_order_delivered_on, inserts, scene)
}

test "an order or a line from before the upgrade goes by the whole of the steps that it had" {
  with_old_orders(() => {
    store = Site { id: 2, entry: 2 }
    expect staff().get("/orders/1").json_at("delivered_on") == "null"
    expect staff().post("/orders/2/cancel", "").status() == 200
    expect add_steps(1, [store.storage(6, 12)]).status() == 200
    expect report_on(1).int_at("steps.size") == 2
    expect notice(id_of(suspend(store.entry, 10))) == [] and covered_again(1) == [true, true]
    expect notice(id_of(suspend(store.entry, 5))) == [1] and covered_again(1) == [false, false]
  })
}

test "an upgrade counts the steps that each order and each line had, and leaves both final" {
  with_old_orders(() => {
    expect test_db.rows("select coalesce(step_count, 0) from customer_order order by id")
      == [["2"], ["2"], ["0"]]
    expect test_db.rows("select step_count from notice") == [["2"], ["2"]]
    expect rule_against("update customer_order set details = 'x' where id = 1")
      == "closed_order_is_final"
    expect rule_against("update notice set step_count = 1") == "notice_is_final"
    expect deliver_on(2, november(5)).status() == 200
  })
}

test "an order or a line from before the upgrade keeps a step that's taken back" {
  with_old_orders(() => {
    store = Site { id: 2, entry: 2 }
    expect take_back(1, 2).status() == 200
    expect [1, 2].map(order => report_on(order).int_at("steps.size")) == [2, 1]
    expect notice(id_of(suspend(store.entry, 5))) == [1]
    expect covered_again(1) == [false, false] and covered_now(1) == ["false", "true"]
  })
}

// ## Spellings

// The abattoir holds both A-17 and A17, so the suspension of the first left order 1 off its notice.
// It's also listed a second time, as premises 3.
fn with_old_spellings(entry_only: Bool, scene: fn()) {
  rows: Sql = """
    insert into account (name, role, contact) values ('noor', 'customer', ''), ('sam', 'supplier', '');
    insert into body (name) values ('HMC');
    insert into acceptance values (2, 1);
    insert into premises (name, address)
    values ('Dales Abattoir', 'Skipton'), ('Store', 'Bradford'), ('Dales Abattoir', 'Skipton.');
    insert into certificate
      (body_id, premises_id, number, activities, meats, first_day, last_day, verified_by, verified_at)
    select 1, id, number, array['slaughter', 'storage'], array['lamb'], '2026-01-01', '2026-12-31', 1, now()
    from (values (1, 'A-17'), (1, 'A17'), (2, 'S-1')) held (id, number);
    insert into batch (supplier_id, reference, meat) values (3, 'L1', 'lamb');
    insert into step values
      (1, 0, 'slaughter', 1, '2026-11-02', '2026-11-02'), (1, 1, 'storage', 2, '2026-11-02', '2026-11-05');
    insert into customer_order
      (customer_id, meat, details, status, batch_id, accepted_body_ids, step_count, delivered_on)
    values (2, 'lamb', '', 'delivered', 1, array[1], 2, '2026-11-05')
    """
  suspension: Sql = if entry_only {
    "insert into suspension values (1, 1, '2026-11-01', null, '', 1, now(), null, true)"
  } else {
    "insert into suspension values (1, 1, '2026-11-01', null, '', 1, now(), null, false)"
  }

  with_database_before(database.create_spelling_key, [rows, suspension], scene)
}

test "an upgrade has a stored suspension reach every spelling, unless it's entry_only" {
  entry_only = each(false, true)
  with_old_spellings(entry_only, () => {
    expect notice(1) == if entry_only { [] } else { [1] }
    expect report_on(1).json_at("is_covered") == "{entry_only}"
    expect offers(1) == if entry_only { [1] } else { [] }
    expect suspensions_of(2) == if entry_only { [] } else { [1] }
    expect rule_against("update certificate set number = 'A-18' where id = 1")
      == "verified_certificate_is_final"
    expect rule_against("update suspension set first_day = '2026-11-03'")
      == "suspension_only_shrinks"
  })
}

test "premises that were listed twice before the upgrade stay separate, and go on working" {
  with_old_spellings(entry_only: false, () => {
    expect listed(staff().get("/premises")) == [1, 2, 3]
    expect staff().get("/premises").text_at("items.2.address") == "Skipton."
    expect conflict(add_premises("Dales Abattoir", "Skipton!")) == "duplicate"
    expect rule_against("update premises set name = 'Yard' where id = 3") == "premises_are_final"

    entry = certify(Entry { body_id: 1, premises_id: 3 })
    batch = id_of(enter_batch(add_party("tariq", :supplier), "T1", [handled("slaughter", 3, 2, 2)]))
    expect suspensions_of(entry) == [] and offers(1) == [batch]
  })
}
