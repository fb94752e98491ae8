// Writes to the database without asking the server, to try the database's own rules.
import sql
import server/db
import server/test_db
import ../main

with main

// Sends a statement that no route would, and returns the name of the rule that refuses it. Any
// other failure fails the test, so that a slip in the statement can't pass for a refusal.
pub fn rule_against(statement: sql.Statement) -> Text? {
  with db.Pool = db.new_pool(), db.Db = test_db.of_scene() {
    db.transaction(tx => tx.execute(statement)) catch e {
      expect e.status == 500  // so that the request search would notice it
      return "{e.reason}".strip_prefix("it broke the rule ") else fail e
    }
  }

  none
}

pub fn rule_against_allocating(order: Int, batch: Int, body_ids: [Int]) -> Text? {
  rule_against("""
    update customer_order
    set status = 'allocated', batch_id = {batch}, accepted_body_ids = {body_ids}::int8[],
      step_count = (select count(*) from step where batch_id = {batch}),
      taken_back_count = (select count(*) from taken_back_step where batch_id = {batch})
    where id = {order}
    """)
}

pub fn rule_against_delivering(order: Int, day: Text?) -> Text? {
  rule_against(
    "update customer_order set status = 'delivered', delivered_on = {day}::text::date where id = {order}"
  )
}
