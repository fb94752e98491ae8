// The migrations, in the order that they run. database.stet says what they add up to.
part of database

pub type Migrations {}

// At startup the server runs any of these that it hasn't run before. To change a table, add a step
// at the end, and never edit one that has run. Then bring the top of database.stet up to date.
pub Migrations is db.Schema {
  steps = [
    // Another app has another id, so neither starts on the other's database.
    db.app_id("4902e1da34a79340"),
    idempotency_sql.create_table,
    db.step(
      "create_account",
      """
        create table account (
          id bigserial primary key,
          name text not null,
          role text not null,
          contact text not null,
          token_hash bytea unique);
        insert into account (name, role, contact) values ('admin', 'staff', '')
        """,
    ),
    db.step(
      "create_directory",
      """
        create table body (id bigserial primary key, name text not null);
        create unique index body_once on body (lower(name));
        create table premises (
          id bigserial primary key,
          name text not null,
          address text not null);
        create unique index premises_once on premises (lower(name), lower(address))
        """,
    ),
    db.step(
      "create_certificate",
      """
        create table certificate (
          id bigserial primary key,
          body_id bigint not null references body,
          premises_id bigint not null references premises,
          number text not null,
          activities text[] not null,
          meats text[] not null,
          first_day date not null,
          last_day date not null check (first_day <= last_day),
          verified_by bigint references account,
          verified_at timestamptz check ((verified_by is null) = (verified_at is null)));
        create unique index certificate_once on certificate
          (premises_id, body_id, lower(number), first_day, last_day, activities, meats)
        """,
    ),
    db_rules.on_update("verified_certificate_is_final", "certificate", "old.verified_by is null"),
    db_rules.on_delete("verified_certificate_is_kept", "certificate", "old.verified_by is null"),
    db.step(
      "create_batch",
      """
        create table batch (
          id bigserial primary key,
          supplier_id bigint not null references account,
          reference text not null,
          meat text not null,
          status text not null default 'available');
        create unique index batch_once on batch (supplier_id, reference) where status <> 'withdrawn';
        create index batch_by_supplier on batch (supplier_id, id);
        create table step (
          batch_id bigint not null references batch,
          position int not null,
          activity text not null,
          premises_id bigint not null references premises,
          first_day date not null,
          last_day date not null check (first_day <= last_day),
          primary key (batch_id, position))
        """,
    ),
    db_rules.on_update("step_is_final", "step", "false"),
    db_rules.on_delete("step_is_kept", "step", "false"),  // This is dropped below.
    db.step(
      "create_acceptance",
      """
        create table acceptance (
          customer_id bigint not null references account,
          body_id bigint not null references body,
          primary key (customer_id, body_id))
        """,
    ),
    db.step(
      "create_order",
      """
        create table customer_order (
          id bigserial primary key,
          customer_id bigint not null references account,
          meat text not null,
          details text not null);
        create index order_by_customer on customer_order (customer_id, id);
        create index batch_on_offer on batch (meat, id) where status = 'available'
        """,
    ),
    db.step(
      "add_order_batch",
      """
        alter table customer_order
          add column status text not null default 'open',
          add column batch_id bigint references batch,
          add column accepted_body_ids bigint[],
          add check ((batch_id is not null) = (status in ('allocated', 'delivered'))),
          add check ((batch_id is null) = (accepted_body_ids is null));
        create index order_by_batch on customer_order (batch_id)
        """,
    ),
    db_rules.on_update(
      "closed_order_is_final",
      "customer_order",
      "old.status in ('open', 'allocated')",
    ),
    db_rules.on_delete("order_is_kept", "customer_order", "false"),
    db.step(
      "create_suspension",
      """
        create table suspension (
          id bigint primary key,
          certificate_id bigint not null references certificate,
          first_day date not null,
          last_day date check (first_day <= last_day),
          reason text not null,
          recorded_by bigint not null references account,
          recorded_at timestamptz not null default now());
        create index suspension_by_certificate on suspension (certificate_id, id)
        """,
    ),
    db_rules.on_delete("suspension_is_kept", "suspension", "false"),
    db.step(
      "create_notice",
      """
        create table notice (
          suspension_id bigint not null references suspension,
          order_id bigint not null references customer_order,
          batch_id bigint not null references batch,
          accepted_body_ids bigint[] not null,
          primary key (suspension_id, order_id));
        create index step_by_premises on step (premises_id, last_day)
        """,
    ),
    db_rules.on_update("notice_is_final", "notice", "false"),
    db_rules.on_delete("notice_is_kept", "notice", "false"),
    db.step(
      "add_suspension_rescinded",
      """
        alter table suspension add column rescinded_at timestamptz
        """,
    ),
    db_rules.on_update(
      "suspension_only_shrinks",
      "suspension",
      """
        old.rescinded_at is null and new.certificate_id = old.certificate_id
          and new.first_day = old.first_day and (old.last_day is null or new.last_day <= old.last_day)
        """,
    ),
    db_rules.on_update(
      "batch_is_final",
      "batch",
      """
        new.supplier_id = old.supplier_id and new.reference = old.reference and new.meat = old.meat
        """,
    ),
    db_rules.on_update(
      "batch_never_returns",
      "batch",
      "old.status = 'available' or new.status in (old.status, 'withdrawn')",
    ),
    batch_gains_no_step,
    db_rules.on_update("premises_are_final", "premises", "false"),
    db_rules.on_update(
      "order_keeps_customer_and_meat",
      "customer_order",
      "new.customer_id = old.customer_id and new.meat = old.meat",
    ),
    order_gets_suitable_batch,
    db.step(
      "index_verified_certificates",
      """
        create index concurrently if not exists verified_by_premises on certificate (premises_id)
          where verified_by is not null
        """,
    ),
    end_admin_stored_token,
    db_rules.on_update(
      "admin_has_no_stored_token",
      "account",
      "new.id <> 1 or new.token_hash is null",
    ),
    add_suspension_entry_only,
    db_rules.on_update(
      "suspension_keeps_its_reach",
      "suspension",
      "new.entry_only = old.entry_only",
    ),
    // Each suspension has a copy of its entry's body, premises and number. A supplier may make any
    // number of unverified entries, so a coverage check can't go through those to find it.
    // add_number_key renames lower_number, and replaces the function.
    db.step(
      "suspension_names_its_certificate",
      """
        alter table suspension
          add column premises_id bigint, add column body_id bigint, add column lower_number text;
        create function name_certificate() returns trigger language plpgsql as $$
        begin
          select premises_id, body_id, lower(number)
          into new.premises_id, new.body_id, new.lower_number
          from certificate where id = new.certificate_id;
          return new;
        end $$;
        alter table suspension disable trigger user;
        create trigger suspension_is_named before insert or update on suspension
          for each row execute function name_certificate();
        update suspension set certificate_id = certificate_id;
        alter table suspension enable trigger user,
          alter premises_id set not null, alter body_id set not null, alter lower_number set not null;
        create index suspension_by_number on suspension (premises_id, body_id, lower_number)
        """,
    ),
    suspension_reaches_every_entry,
    db.step(
      "index_allocated_orders",
      """
        create index concurrently if not exists allocated_by_customer on customer_order (customer_id)
          where status = 'allocated'
        """,
    ),
    list_orders_by_present_bodies,
    add_order_delivered_on,
    db.step("add_notice_delivered_on", "alter table notice add column delivered_on date"),
    delivery_goes_by_its_day,
    // No batch could gain a step before these two, so each older order and line went by them all.
    db.step(
      "add_order_step_count",
      """
        alter table customer_order add column step_count int, disable trigger user;
        update customer_order set step_count = counted.steps
        from (select batch_id, count(*) as steps from step group by batch_id) counted
        where counted.batch_id = customer_order.batch_id;
        alter table customer_order enable trigger user,
          add check ((batch_id is null) = (step_count is null))
        """,
    ),
    db.step(
      "add_notice_step_count",
      """
        alter table notice add column step_count int, disable trigger user;
        update notice set step_count = counted.steps
        from (select batch_id, count(*) as steps from step group by batch_id) counted
        where counted.batch_id = notice.batch_id;
        alter table notice enable trigger user, alter step_count set not null
        """,
    ),
    order_gets_every_step,
    // With no gap in their positions, new steps can only come after the others. The trigger that
    // calls this is from batch_gains_no_step.
    db.step(
      "steps_are_added_at_the_end",
      """
        create or replace function check_added_steps() returns trigger language plpgsql as $$
        declare broken text;
        begin
          if exists (select 1 from added join batch on id = batch_id where status = 'withdrawn')
          then broken = 'withdrawn_batch_gains_no_step';
          elsif exists (
            select 1 from added group by batch_id
            having min(position) < 0
              or max(position) + 1 <> (select count(*) from step where step.batch_id = added.batch_id))
          then broken = 'steps_are_added_at_the_end';
          else return null;
          end if;
          raise '% would be broken', broken using errcode = '23R01', constraint = broken;
        end $$
        """,
    ),
    // A delivered order or a line may go by a step that's deleted, so the database moves it here.
    // Its turn is how many its batch had lost before it. An older build would judge those orders by
    // other steps, so it mustn't start again.
    db.step(
      "create_taken_back_step",
      """
        create table taken_back_step (
          batch_id bigint not null references batch,
          turn int not null,
          position int not null,
          activity text not null,
          premises_id bigint not null references premises,
          first_day date not null,
          last_day date not null,
          primary key (batch_id, turn));
        create index taken_back_by_premises on taken_back_step (premises_id, last_day);
        create function keep_taken_back_step() returns trigger language plpgsql as $$
        declare broken text;
        begin
          if old.position = 0
          then broken = 'batch_keeps_its_slaughter';
          elsif exists (select 1 from batch where id = old.batch_id and status = 'withdrawn')
          then broken = 'withdrawn_batch_loses_no_step';
          elsif exists (select 1 from step where batch_id = old.batch_id and position > old.position)
          then broken = 'steps_are_taken_from_the_end';
          else
            insert into taken_back_step
            select old.batch_id, count(*), old.position, old.activity, old.premises_id,
              old.first_day, old.last_day
            from taken_back_step where batch_id = old.batch_id;
            return old;
          end if;
          raise '% would be broken', broken using errcode = '23R01', constraint = broken;
        end $$;
        create trigger step_is_taken_back before delete on step
          for each row execute function keep_taken_back_step();
        create function refuse_made_up_step() returns trigger language plpgsql as $$
        begin
          raise 'only deleting a step adds one' using errcode = '23R01', constraint = 'taken_back_step_was_a_step';
        end $$;
        create trigger step_is_made_up before insert on taken_back_step
          for each row when (pg_trigger_depth() = 0) execute function refuse_made_up_step()
        """,
    ).block_rollback(),
    db_rules.on_update("taken_back_step_is_final", "taken_back_step", "false"),
    db_rules.on_delete("taken_back_step_is_kept", "taken_back_step", "false"),
    db_rules.drop("step_is_kept"),
    // A count of steps says which ones a batch had only with a count of those that it had lost.
    // check_filled_order goes by the batch's present steps, so those are what an order has to
    // record. No batch could lose a step before this, hence the default.
    db.step(
      "add_taken_back_counts",
      """
        alter table customer_order add column taken_back_count int not null default 0;
        alter table notice add column taken_back_count int not null default 0;
        create or replace function check_step_count() returns trigger language plpgsql as $$
        begin
          if new.step_count <> (select count(*) from step where batch_id = new.batch_id)
            or new.taken_back_count <> (select count(*) from taken_back_step where batch_id = new.batch_id)
          then
            raise 'that batch has other steps' using errcode = '23R01', constraint = 'order_gets_every_step';
          end if;
          return null;
        end $$;
        create or replace trigger steps_are_counted
          after insert or update of status, batch_id, accepted_body_ids, step_count, taken_back_count
          on customer_order for each row when (new.batch_id is not null)
          execute function check_step_count();
        create or replace trigger order_is_filled after update on customer_order for each row
          when (new.batch_id is not null
            and (new.status, new.batch_id, new.accepted_body_ids, new.step_count, new.taken_back_count)
            is distinct from
              (old.status, old.batch_id, old.accepted_body_ids, old.step_count, old.taken_back_count))
          execute function check_filled_order()
        """,
    ),
    create_spelling_key,
    // Entries with one key are one certificate. An older build would offer meat that another
    // spelling has had suspended, so it mustn't start again.
    db.step(
      "add_number_key",
      """
        alter table certificate add column number_key text, disable trigger user;
        create function key_number() returns trigger language plpgsql as $$
        begin
          new.number_key = spelling_key(new.number);
          return new;
        end $$;
        create trigger number_is_keyed before insert or update on certificate
          for each row execute function key_number();
        update certificate set number = number;
        alter table certificate enable trigger user, alter number_key set not null;
        create index certificate_by_number on certificate (premises_id, body_id, number_key);
        alter table suspension rename column lower_number to number_key;
        create or replace function name_certificate() returns trigger language plpgsql as $$
        begin
          select premises_id, body_id, number_key into new.premises_id, new.body_id, new.number_key
          from certificate where id = new.certificate_id;
          return new;
        end $$;
        alter table suspension disable trigger user, enable trigger suspension_is_named;
        update suspension set certificate_id = certificate_id;
        alter table suspension enable trigger user
        """,
    ).block_rollback(),
    suspension_reaches_every_spelling,
    list_orders_by_number_key,
    // Premises that had been listed again stay as they are. The first listing keeps out any more.
    db.step(
      "premises_are_listed_once",
      """
        alter table premises add column is_repeat boolean not null default false, disable trigger user;
        update premises set is_repeat = true
        from (
          select id, min(id) over (partition by spelling_key(name), spelling_key(address)) as first_id
          from premises) listed
        where listed.id = premises.id and listed.id > first_id;
        alter table premises enable trigger user;
        drop index premises_once;
        create unique index premises_once on premises (spelling_key(name), spelling_key(address))
          where not is_repeat
        """,
    ),
    // A write with an idempotency key ends by updating the key's row. If the database scanned the
    // table for that, or had to add the new row to the index, then any such write could make a long
    // notice that had a key start again. So the table stays too large to scan, with room in each
    // page.
    db.step(
      "keep_idempotency_keys_apart",
      """
        alter table acted_once set (fillfactor = 50, vacuum_truncate = false);
        insert into acted_once (who, key, sum) select '', n, '' from generate_series(1, 5000) n;
        delete from acted_once where who = ''
        """,
    ),
  ]
}

// ## Columns that older rows lack
// These have names so that a test can start from the database as it was before each.

// A build without this column means one entry by each suspension, hence the default. It would offer
// meat that the others have suspended, so it mustn't start again.
pub const add_suspension_entry_only = db.step(
  "add_suspension_entry_only",
  "alter table suspension add column entry_only boolean not null default true",
).block_rollback()

// It's null for an order that was delivered before this step ran. An older build would alarm
// customers about days after their delivery, so it mustn't start again.
pub const add_order_delivered_on = db.step(
  "add_order_delivered_on",
  """
    alter table customer_order
      add column delivered_on date check (delivered_on is null or status = 'delivered')
    """,
).block_rollback()
