// The tables.
import server/db
import server/db_rules
import server/idempotency_sql

pub type Migrations {}

// At startup the server runs any of these that it hasn't run before. To change a table, add a step
// at the end, and never edit one that has run.
pub Migrations is db.Schema {
  steps = [
    // Another app has another id, so neither starts on the other's database.
    db.app_id("4902e1da34a79340"),
    idempotency_sql.create_table,
    db.step(
      "create_account",
      """
        create table account (
          id bigserial primary key,
          name text not null,
          role text not null,
          contact text not null,
          token_hash bytea unique);
        insert into account (name, role, contact) values ('admin', 'staff', '')
        """,
    ),
    db.step(
      "create_directory",
      """
        create table body (id bigserial primary key, name text not null);
        create unique index body_once on body (lower(name));
        create table premises (
          id bigserial primary key,
          name text not null,
          address text not null);
        create unique index premises_once on premises (lower(name), lower(address))
        """,
    ),
    db.step(
      "create_certificate",
      """
        create table certificate (
          id bigserial primary key,
          body_id bigint not null references body,
          premises_id bigint not null references premises,
          number text not null,
          activities text[] not null,
          meats text[] not null,
          first_day date not null,
          last_day date not null check (first_day <= last_day),
          verified_by bigint references account,
          verified_at timestamptz check ((verified_by is null) = (verified_at is null)));
        create unique index certificate_once on certificate
          (premises_id, body_id, lower(number), first_day, last_day, activities, meats)
        """,
    ),
    db_rules.on_update("verified_certificate_is_final", "certificate", "old.verified_by is null"),
    db_rules.on_delete("verified_certificate_is_kept", "certificate", "old.verified_by is null"),
    db.step(
      "create_batch",
      """
        create table batch (
          id bigserial primary key,
          supplier_id bigint not null references account,
          reference text not null,
          meat text not null,
          status text not null default 'available');
        create unique index batch_once on batch (supplier_id, reference) where status <> 'withdrawn';
        create index batch_by_supplier on batch (supplier_id, id);
        create table step (
          batch_id bigint not null references batch,
          position int not null,
          activity text not null,
          premises_id bigint not null references premises,
          first_day date not null,
          last_day date not null check (first_day <= last_day),
          primary key (batch_id, position))
        """,
    ),
    db_rules.on_update("step_is_final", "step", "false"),
    db_rules.on_delete("step_is_kept", "step", "false"),
    db.step(
      "create_acceptance",
      """
        create table acceptance (
          customer_id bigint not null references account,
          body_id bigint not null references body,
          primary key (customer_id, body_id))
        """,
    ),
    db.step(
      "create_order",
      """
        create table customer_order (
          id bigserial primary key,
          customer_id bigint not null references account,
          meat text not null,
          details text not null);
        create index order_by_customer on customer_order (customer_id, id);
        create index batch_on_offer on batch (meat, id) where status = 'available'
        """,
    ),
    db.step(
      "add_order_batch",
      """
        alter table customer_order
          add column status text not null default 'open',
          add column batch_id bigint references batch,
          add column accepted_body_ids bigint[],
          add check ((batch_id is not null) = (status in ('allocated', 'delivered'))),
          add check ((batch_id is null) = (accepted_body_ids is null));
        create index order_by_batch on customer_order (batch_id)
        """,
    ),
    db_rules.on_update(
      "closed_order_is_final",
      "customer_order",
      "old.status in ('open', 'allocated')",
    ),
    db_rules.on_delete("order_is_kept", "customer_order", "false"),
    db.step(
      "create_suspension",
      """
        create table suspension (
          id bigint primary key,
          certificate_id bigint not null references certificate,
          first_day date not null,
          last_day date check (first_day <= last_day),
          reason text not null,
          recorded_by bigint not null references account,
          recorded_at timestamptz not null default now());
        create index suspension_by_certificate on suspension (certificate_id, id)
        """,
    ),
    db_rules.on_delete("suspension_is_kept", "suspension", "false"),
    db.step(
      "create_notice",
      """
        create table notice (
          suspension_id bigint not null references suspension,
          order_id bigint not null references customer_order,
          batch_id bigint not null references batch,
          accepted_body_ids bigint[] not null,
          primary key (suspension_id, order_id));
        create index step_by_premises on step (premises_id, last_day)
        """,
    ),
    db_rules.on_update("notice_is_final", "notice", "false"),
    db_rules.on_delete("notice_is_kept", "notice", "false"),
    db.step(
      "add_suspension_rescinded",
      """
        alter table suspension add column rescinded_at timestamptz
        """,
    ),
    db_rules.on_update(
      "suspension_only_shrinks",
      "suspension",
      """
        old.rescinded_at is null and new.certificate_id = old.certificate_id
          and new.first_day = old.first_day and (old.last_day is null or new.last_day <= old.last_day)
        """,
    ),
    db_rules.on_update(
      "batch_is_final",
      "batch",
      """
        new.supplier_id = old.supplier_id and new.reference = old.reference and new.meat = old.meat
        """,
    ),
    db_rules.on_update(
      "batch_never_returns",
      "batch",
      "old.status = 'available' or new.status in (old.status, 'withdrawn')",
    ),
    // All of a batch's steps come in one statement. As one of db_rules, a rule that looked at the
    // batch's orders would make them take turns.
    db.step(
      "batch_gains_no_step",
      """
        create function check_added_steps() returns trigger language plpgsql as $$
        begin
          if exists (
            select 1 from added group by batch_id
            having count(*) <> (select count(*) from step where step.batch_id = added.batch_id))
          then
            raise 'that batch has its steps' using errcode = '23R01', constraint = 'batch_gains_no_step';
          end if;
          return null;
        end $$;
        create trigger steps_are_added after insert on step referencing new table as added
          for each statement execute function check_added_steps()
        """,
    ),
    db_rules.on_update("premises_are_final", "premises", "false"),
    db_rules.on_update(
      "order_keeps_customer_and_meat",
      "customer_order",
      "new.customer_id = old.customer_id and new.meat = old.meat",
    ),
    // A second opinion on coverage.stet, so it's worked out in another way: from the days that each
    // body's certificates have left, once their suspensions are taken out. As one of db_rules, it
    // would make all writes of orders take turns, which serializable transactions have no need of.
    // It fails with the same code as they do, which the server reports as its own bug.
    db.step(
      "order_gets_suitable_batch",
      """
        create function check_filled_order() returns trigger language plpgsql as $$
        declare broken text;
        begin
          if not exists (
            select 1 from batch where id = new.batch_id and meat = new.meat
              and (status = 'available' or status = 'sold_out' and id = old.batch_id))
          then broken = 'order_gets_batch_on_offer';
          elsif new.accepted_body_ids <> array(
            select body_id from acceptance where customer_id = new.customer_id order by body_id)
          then broken = 'order_gets_accepted_bodies';
          elsif (
            select bool_and(exists (
              select 1
              from certificate, unnest(
                datemultirange(daterange(certificate.first_day, certificate.last_day, '[]')) - (
                  select coalesce(range_agg(daterange(first_day, last_day, '[]')), datemultirange())
                  from suspension where certificate_id = certificate.id and rescinded_at is null)
              ) as days_in_force
              where premises_id = step.premises_id and body_id = any(new.accepted_body_ids)
                and step.activity = any(activities) and new.meat = any(meats)
                and verified_by is not null
                and certificate.first_day <= step.last_day and certificate.last_day >= step.first_day
              group by body_id
              having range_agg(days_in_force) @> daterange(step.first_day, step.last_day, '[]')))
            from step where batch_id = new.batch_id) is not true
          then broken = 'order_gets_covered_batch';
          else return null;
          end if;
          raise '% would be broken', broken using errcode = '23R01', constraint = broken;
        end $$;
        create trigger order_is_added_filled after insert on customer_order for each row
          when (new.batch_id is not null) execute function check_filled_order();
        create trigger order_is_filled after update on customer_order for each row
          when (new.batch_id is not null and (new.status, new.batch_id, new.accepted_body_ids)
            is distinct from (old.status, old.batch_id, old.accepted_body_ids))
          execute function check_filled_order()
        """,
    ),
    db.step(
      "index_verified_certificates",
      """
        create index concurrently if not exists verified_by_premises on certificate (premises_id)
          where verified_by is not null
        """,
    ),
    // The admin signs in by ADMIN_TOKEN alone, so that changing it locks everyone else out.
    db.step("end_admin_stored_token", "update account set token_hash = null where id = 1"),
    db_rules.on_update(
      "admin_has_no_stored_token",
      "account",
      "new.id <> 1 or new.token_hash is null",
    ),
    // A build without this column means one entry by each suspension, hence the default. It would
    // offer meat that the others have suspended, so it mustn't start again.
    db.step(
      "add_suspension_entry_only",
      "alter table suspension add column entry_only boolean not null default true",
    ).block_rollback(),
    db_rules.on_update(
      "suspension_keeps_its_reach",
      "suspension",
      "new.entry_only = old.entry_only",
    ),
    // Each suspension has a copy of its entry's body, premises and number. A supplier may make any
    // number of unverified entries, so a coverage check can't go through those to find it.
    db.step(
      "suspension_names_its_certificate",
      """
        alter table suspension
          add column premises_id bigint, add column body_id bigint, add column lower_number text;
        create function name_certificate() returns trigger language plpgsql as $$
        begin
          select premises_id, body_id, lower(number)
          into new.premises_id, new.body_id, new.lower_number
          from certificate where id = new.certificate_id;
          return new;
        end $$;
        alter table suspension disable trigger user;
        create trigger suspension_is_named before insert or update on suspension
          for each row execute function name_certificate();
        update suspension set certificate_id = certificate_id;
        alter table suspension enable trigger user,
          alter premises_id set not null, alter body_id set not null, alter lower_number set not null;
        create index suspension_by_number on suspension (premises_id, body_id, lower_number)
        """,
    ),
    // This replaces the function of order_gets_suitable_batch. Only the choice of suspensions
    // differs.
    db.step(
      "suspension_reaches_every_entry",
      """
        create or replace function check_filled_order() returns trigger language plpgsql as $$
        declare broken text;
        begin
          if not exists (
            select 1 from batch where id = new.batch_id and meat = new.meat
              and (status = 'available' or status = 'sold_out' and id = old.batch_id))
          then broken = 'order_gets_batch_on_offer';
          elsif new.accepted_body_ids <> array(
            select body_id from acceptance where customer_id = new.customer_id order by body_id)
          then broken = 'order_gets_accepted_bodies';
          elsif (
            select bool_and(exists (
              select 1
              from certificate, unnest(
                datemultirange(daterange(certificate.first_day, certificate.last_day, '[]')) - (
                  select coalesce(range_agg(daterange(first_day, last_day, '[]')), datemultirange())
                  from suspension
                  where premises_id = certificate.premises_id and body_id = certificate.body_id
                    and lower_number = lower(certificate.number) and rescinded_at is null
                    and (certificate_id = certificate.id or not entry_only))
              ) as days_in_force
              where premises_id = step.premises_id and body_id = any(new.accepted_body_ids)
                and step.activity = any(activities) and new.meat = any(meats)
                and verified_by is not null
                and certificate.first_day <= step.last_day and certificate.last_day >= step.first_day
              group by body_id
              having range_agg(days_in_force) @> daterange(step.first_day, step.last_day, '[]')))
            from step where batch_id = new.batch_id) is not true
          then broken = 'order_gets_covered_batch';
          else return null;
          end if;
          raise '% would be broken', broken using errcode = '23R01', constraint = broken;
        end $$
        """,
    ),
    db.step(
      "index_allocated_orders",
      """
        create index concurrently if not exists allocated_by_customer on customer_order (customer_id)
          where status = 'allocated'
        """,
    ),
    // Allocated orders used to be judged by the bodies that they were allocated under. For each
    // whose customer has changed those, this finds how far through the suspensions it stays
    // covered, and lists it under the first that it doesn't survive. An id of 0 stands for having
    // none at all. Every suspension so far is entry_only.
    db.step(
      "list_orders_by_present_bodies",
      """
        insert into notice (suspension_id, order_id, batch_id, accepted_body_ids)
        select blamed.id, held.id, held.batch_id, present.body_ids
        from customer_order held,
          lateral (
            select array(
              select body_id from acceptance where customer_id = held.customer_id order by body_id)
          ) present (body_ids),
          lateral (
            select min(latest.id)
            from (
              select 0 union select id from suspension
              where premises_id in (select premises_id from step where batch_id = held.batch_id)
            ) latest (id)
            where exists (
              select 1 from step where batch_id = held.batch_id and not exists (
                select 1
                from certificate, unnest(
                  datemultirange(daterange(certificate.first_day, certificate.last_day, '[]')) - (
                    select coalesce(range_agg(daterange(first_day, last_day, '[]')), datemultirange())
                    from suspension
                    where id <= latest.id and rescinded_at is null and certificate_id = certificate.id)
                ) as days_in_force
                where premises_id = step.premises_id and body_id = any(present.body_ids)
                  and step.activity = any(activities) and held.meat = any(meats)
                  and verified_by is not null
                group by body_id
                having range_agg(days_in_force) @> daterange(step.first_day, step.last_day, '[]')))
          ) blamed (id)
        where held.status = 'allocated' and held.accepted_body_ids <> present.body_ids
          and blamed.id > 0
        on conflict do nothing
        """,
    ),
    // It's null for an order that was delivered before now. An older build would alarm customers
    // about days after their delivery, so it mustn't start again.
    db.step(
      "add_order_delivered_on",
      """
        alter table customer_order
          add column delivered_on date check (delivered_on is null or status = 'delivered')
        """,
    ).block_rollback(),
    db.step("add_notice_delivered_on", "alter table notice add column delivered_on date"),
    // This replaces the function again. A delivery has to have a day that the steps account for,
    // and only the days through that one need a certificate.
    db.step(
      "delivery_goes_by_its_day",
      """
        create or replace function check_filled_order() returns trigger language plpgsql as $$
        declare
          broken text;
          so_far daterange := daterange(null, new.delivered_on, '[]');
        begin
          if not exists (
            select 1 from batch where id = new.batch_id and meat = new.meat
              and (status = 'available' or status = 'sold_out' and id = old.batch_id))
          then broken = 'order_gets_batch_on_offer';
          elsif new.accepted_body_ids <> array(
            select body_id from acceptance where customer_id = new.customer_id order by body_id)
          then broken = 'order_gets_accepted_bodies';
          elsif new.status = 'delivered' and (
            select range_agg(daterange(first_day, last_day, '[]'))
              @> daterange(min(first_day), new.delivered_on, '[]')
            from step where batch_id = new.batch_id and first_day <= new.delivered_on) is not true
          then broken = 'order_gets_accounted_day';
          elsif (
            select bool_and(exists (
              select 1
              from certificate, unnest(
                datemultirange(daterange(certificate.first_day, certificate.last_day, '[]')) - (
                  select coalesce(range_agg(daterange(first_day, last_day, '[]')), datemultirange())
                  from suspension
                  where premises_id = certificate.premises_id and body_id = certificate.body_id
                    and lower_number = lower(certificate.number) and rescinded_at is null
                    and (certificate_id = certificate.id or not entry_only))
              ) as days_in_force
              where premises_id = step.premises_id and body_id = any(new.accepted_body_ids)
                and step.activity = any(activities) and new.meat = any(meats)
                and verified_by is not null
                and certificate.first_day <= step.last_day and certificate.last_day >= step.first_day
              group by body_id
              having range_agg(days_in_force) @> (daterange(step.first_day, step.last_day, '[]') * so_far)))
            from step where batch_id = new.batch_id and first_day <@ so_far) is not true
          then broken = 'order_gets_covered_batch';
          else return null;
          end if;
          raise '% would be broken', broken using errcode = '23R01', constraint = broken;
        end $$
        """,
    ),
    // Steps are only ever added at the end, so a count says which ones a batch had. No batch has
    // gained any so far.
    db.step(
      "add_order_step_count",
      """
        alter table customer_order add column step_count int, disable trigger user;
        update customer_order set step_count = counted.steps
        from (select batch_id, count(*) as steps from step group by batch_id) counted
        where counted.batch_id = customer_order.batch_id;
        alter table customer_order enable trigger user,
          add check ((batch_id is null) = (step_count is null))
        """,
    ),
    db.step(
      "add_notice_step_count",
      """
        alter table notice add column step_count int, disable trigger user;
        update notice set step_count = counted.steps
        from (select batch_id, count(*) as steps from step group by batch_id) counted
        where counted.batch_id = notice.batch_id;
        alter table notice enable trigger user, alter step_count set not null
        """,
    ),
    // check_filled_order goes through all of the batch's steps, so that's what the order has to
    // say.
    db.step(
      "order_gets_every_step",
      """
        create function check_step_count() returns trigger language plpgsql as $$
        begin
          if new.step_count <> (select count(*) from step where batch_id = new.batch_id) then
            raise 'that batch has other steps' using errcode = '23R01', constraint = 'order_gets_every_step';
          end if;
          return null;
        end $$;
        create trigger steps_are_counted
          after insert or update of status, batch_id, accepted_body_ids, step_count on customer_order
          for each row when (new.batch_id is not null) execute function check_step_count();
        drop trigger order_is_filled on customer_order;
        create trigger order_is_filled after update on customer_order for each row
          when (new.batch_id is not null
            and (new.status, new.batch_id, new.accepted_body_ids, new.step_count)
            is distinct from (old.status, old.batch_id, old.accepted_body_ids, old.step_count))
          execute function check_filled_order()
        """,
    ),
    // This replaces the function of batch_gains_no_step. With no gap in their positions, new steps
    // can only come after the others.
    db.step(
      "steps_are_added_at_the_end",
      """
        create or replace function check_added_steps() returns trigger language plpgsql as $$
        declare broken text;
        begin
          if exists (select 1 from added join batch on id = batch_id where status = 'withdrawn')
          then broken = 'withdrawn_batch_gains_no_step';
          elsif exists (
            select 1 from added group by batch_id
            having min(position) < 0
              or max(position) + 1 <> (select count(*) from step where step.batch_id = added.batch_id))
          then broken = 'steps_are_added_at_the_end';
          else return null;
          end if;
          raise '% would be broken', broken using errcode = '23R01', constraint = broken;
        end $$
        """,
    ),
    // A delivered order or a line may go by a step that's deleted, so the database moves it here.
    // Its turn is how many its batch had lost before it. An older build would judge those orders by
    // other steps, so it mustn't start again.
    db.step(
      "create_taken_back_step",
      """
        create table taken_back_step (
          batch_id bigint not null references batch,
          turn int not null,
          position int not null,
          activity text not null,
          premises_id bigint not null references premises,
          first_day date not null,
          last_day date not null,
          primary key (batch_id, turn));
        create index taken_back_by_premises on taken_back_step (premises_id, last_day);
        create function keep_taken_back_step() returns trigger language plpgsql as $$
        declare broken text;
        begin
          if old.position = 0
          then broken = 'batch_keeps_its_slaughter';
          elsif exists (select 1 from batch where id = old.batch_id and status = 'withdrawn')
          then broken = 'withdrawn_batch_loses_no_step';
          elsif exists (select 1 from step where batch_id = old.batch_id and position > old.position)
          then broken = 'steps_are_taken_from_the_end';
          else
            insert into taken_back_step
            select old.batch_id, count(*), old.position, old.activity, old.premises_id,
              old.first_day, old.last_day
            from taken_back_step where batch_id = old.batch_id;
            return old;
          end if;
          raise '% would be broken', broken using errcode = '23R01', constraint = broken;
        end $$;
        create trigger step_is_taken_back before delete on step
          for each row execute function keep_taken_back_step();
        create function refuse_made_up_step() returns trigger language plpgsql as $$
        begin
          raise 'only deleting a step adds one' using errcode = '23R01', constraint = 'taken_back_step_was_a_step';
        end $$;
        create trigger step_is_made_up before insert on taken_back_step
          for each row when (pg_trigger_depth() = 0) execute function refuse_made_up_step()
        """,
    ).block_rollback(),
    db_rules.on_update("taken_back_step_is_final", "taken_back_step", "false"),
    db_rules.on_delete("taken_back_step_is_kept", "taken_back_step", "false"),
    db_rules.drop("step_is_kept"),
    // A count of steps no longer says which ones a batch had, without a count of those that it had
    // lost by then. No batch has lost any so far.
    db.step(
      "add_taken_back_counts",
      """
        alter table customer_order add column taken_back_count int not null default 0;
        alter table notice add column taken_back_count int not null default 0;
        create or replace function check_step_count() returns trigger language plpgsql as $$
        begin
          if new.step_count <> (select count(*) from step where batch_id = new.batch_id)
            or new.taken_back_count <> (select count(*) from taken_back_step where batch_id = new.batch_id)
          then
            raise 'that batch has other steps' using errcode = '23R01', constraint = 'order_gets_every_step';
          end if;
          return null;
        end $$;
        create or replace trigger steps_are_counted
          after insert or update of status, batch_id, accepted_body_ids, step_count, taken_back_count
          on customer_order for each row when (new.batch_id is not null)
          execute function check_step_count();
        create or replace trigger order_is_filled after update on customer_order for each row
          when (new.batch_id is not null
            and (new.status, new.batch_id, new.accepted_body_ids, new.step_count, new.taken_back_count)
            is distinct from
              (old.status, old.batch_id, old.accepted_body_ids, old.step_count, old.taken_back_count))
          execute function check_filled_order()
        """,
    ),
    // What's left of a text without its case, spaces, punctuation, dashes and invisible characters.
    // They're listed, from Unicode 17, since the database's own classes depend on its locale.
    // `is_filler` in main.tests says which they are. Dropping one may let an accent join its
    // letter.
    db.step(
      "create_spelling_key",
      """
        create function spelling_key(typed text) returns text language sql immutable strict
        return normalize(regexp_replace(lower(typed), '[
          \\u0001-\\u002f\\u003a-\\u0040\\u005b-\\u0060\\u007b-\\u00a1\\u00a7\\u00ab\\u00ad
          \\u00b6-\\u00b7\\u00bb\\u00bf\\u02d7\\u034f\\u037e\\u0387\\u055a-\\u055f\\u0589-\\u058a
          \\u05be\\u05c0\\u05c3\\u05c6\\u05f3-\\u05f4\\u0600-\\u0605\\u0609-\\u060a\\u060c-\\u060d
          \\u061b-\\u061f\\u0640\\u066a-\\u066d\\u06d4\\u06dd\\u0700-\\u070d\\u070f\\u07f7-\\u07f9
          \\u0830-\\u083e\\u085e\\u0890-\\u0891\\u08e2\\u0964-\\u0965\\u0970\\u09fd\\u0a76\\u0af0
          \\u0c77\\u0c84\\u0df4\\u0e4f\\u0e5a-\\u0e5b\\u0f04-\\u0f12\\u0f14\\u0f3a-\\u0f3d\\u0f85
          \\u0fd0-\\u0fd4\\u0fd9-\\u0fda\\u104a-\\u104f\\u10fb\\u115f-\\u1160\\u1360-\\u1368\\u1400
          \\u166e\\u1680\\u169b-\\u169c\\u16eb-\\u16ed\\u1735-\\u1736\\u17b4-\\u17b5\\u17d4-\\u17d6
          \\u17d8-\\u17da\\u1800-\\u180f\\u1944-\\u1945\\u1a1e-\\u1a1f\\u1aa0-\\u1aa6\\u1aa8-\\u1aad
          \\u1b4e-\\u1b4f\\u1b5a-\\u1b60\\u1b7d-\\u1b7f\\u1bfc-\\u1bff\\u1c3b-\\u1c3f\\u1c7e-\\u1c7f
          \\u1cc0-\\u1cc7\\u1cd3\\u2000-\\u2043\\u2045-\\u2051\\u2053-\\u206f\\u207b\\u207d-\\u207e
          \\u208b\\u208d-\\u208e\\u2212\\u2308-\\u230b\\u2329-\\u232a\\u2768-\\u2775\\u2796
          \\u27c5-\\u27c6\\u27e6-\\u27ef\\u2800\\u2983-\\u2998\\u29d8-\\u29db\\u29fc-\\u29fd
          \\u2cf9-\\u2cfc\\u2cfe-\\u2cff\\u2d70\\u2e00-\\u2e2e\\u2e30-\\u2e4f\\u2e52-\\u2e5d
          \\u3000-\\u3003\\u3008-\\u3011\\u3014-\\u301f\\u3030\\u303d\\u30a0\\u30fb\\u3164
          \\ua4fe-\\ua4ff\\ua60d-\\ua60f\\ua673\\ua67e\\ua6f2-\\ua6f7\\ua874-\\ua877\\ua8ce-\\ua8cf
          \\ua8f8-\\ua8fa\\ua8fc\\ua92e-\\ua92f\\ua95f\\ua9c1-\\ua9cd\\ua9de-\\ua9df\\uaa5c-\\uaa5f
          \\uaade-\\uaadf\\uaaf0-\\uaaf1\\uabeb\\ufd3e-\\ufd3f\\ufe00-\\ufe19\\ufe30-\\ufe52
          \\ufe54-\\ufe61\\ufe63\\ufe68\\ufe6a-\\ufe6b\\ufeff\\uff01-\\uff03\\uff05-\\uff0a
          \\uff0c-\\uff0f\\uff1a-\\uff1b\\uff1f-\\uff20\\uff3b-\\uff3d\\uff3f\\uff5b\\uff5d
          \\uff5f-\\uff65\\uffa0\\ufff0-\\ufffb\\U00010100-\\U00010102\\U0001039f\\U000103d0
          \\U0001056f\\U00010857\\U0001091f\\U0001093f\\U00010a50-\\U00010a58\\U00010a7f
          \\U00010af0-\\U00010af6\\U00010b39-\\U00010b3f\\U00010b99-\\U00010b9c\\U00010d6e\\U00010ead
          \\U00010ed0\\U00010f55-\\U00010f59\\U00010f86-\\U00010f89\\U00011047-\\U0001104d
          \\U000110bb-\\U000110c1\\U000110cd\\U00011140-\\U00011143\\U00011174-\\U00011175
          \\U000111c5-\\U000111c8\\U000111cd\\U000111db\\U000111dd-\\U000111df\\U00011238-\\U0001123d
          \\U000112a9\\U000113d4-\\U000113d5\\U000113d7-\\U000113d8\\U0001144b-\\U0001144f
          \\U0001145a-\\U0001145b\\U0001145d\\U000114c6\\U000115c1-\\U000115d7\\U00011641-\\U00011643
          \\U00011660-\\U0001166c\\U000116b9\\U0001173c-\\U0001173e\\U0001183b\\U00011944-\\U00011946
          \\U000119e2\\U00011a3f-\\U00011a46\\U00011a9a-\\U00011a9c\\U00011a9e-\\U00011aa2
          \\U00011b00-\\U00011b09\\U00011be1\\U00011c41-\\U00011c45\\U00011c70-\\U00011c71
          \\U00011ef7-\\U00011ef8\\U00011f43-\\U00011f4f\\U00011fff\\U00012470-\\U00012474
          \\U00012ff1-\\U00012ff2\\U00013430-\\U0001343f\\U00016a6e-\\U00016a6f\\U00016af5
          \\U00016b37-\\U00016b3b\\U00016b44\\U00016d6d-\\U00016d6f\\U00016e97-\\U00016e9a\\U00016fe2
          \\U0001bc9f-\\U0001bca3\\U0001d173-\\U0001d17a\\U0001da87-\\U0001da8b\\U0001e5ff
          \\U0001e95e-\\U0001e95f\\U000e0000-\\U000e0fff
          ]', '', 'g'))
        """,
    ),
    // Entries with one key are one certificate. An older build would offer meat that another
    // spelling has had suspended, so it mustn't start again.
    db.step(
      "add_number_key",
      """
        alter table certificate add column number_key text, disable trigger user;
        create function key_number() returns trigger language plpgsql as $$
        begin
          new.number_key = spelling_key(new.number);
          return new;
        end $$;
        create trigger number_is_keyed before insert or update on certificate
          for each row execute function key_number();
        update certificate set number = number;
        alter table certificate enable trigger user, alter number_key set not null;
        create index certificate_by_number on certificate (premises_id, body_id, number_key);
        alter table suspension rename column lower_number to number_key;
        create or replace function name_certificate() returns trigger language plpgsql as $$
        begin
          select premises_id, body_id, number_key into new.premises_id, new.body_id, new.number_key
          from certificate where id = new.certificate_id;
          return new;
        end $$;
        alter table suspension disable trigger user, enable trigger suspension_is_named;
        update suspension set certificate_id = certificate_id;
        alter table suspension enable trigger user
        """,
    ).block_rollback(),
    // This replaces the function again, to compare numbers by their keys. It also adds up each
    // certificate's days once, and not for every step, since a suspension has to wait for it.
    db.step(
      "suspension_reaches_every_spelling",
      """
        create or replace function check_filled_order() returns trigger language plpgsql as $$
        declare
          broken text;
          so_far daterange := daterange(null, new.delivered_on, '[]');
        begin
          if not exists (
            select 1 from batch where id = new.batch_id and meat = new.meat
              and (status = 'available' or status = 'sold_out' and id = old.batch_id))
          then broken = 'order_gets_batch_on_offer';
          elsif new.accepted_body_ids <> array(
            select body_id from acceptance where customer_id = new.customer_id order by body_id)
          then broken = 'order_gets_accepted_bodies';
          elsif new.status = 'delivered' and (
            select range_agg(daterange(first_day, last_day, '[]'))
              @> daterange(min(first_day), new.delivered_on, '[]')
            from step where batch_id = new.batch_id and first_day <= new.delivered_on) is not true
          then broken = 'order_gets_accounted_day';
          elsif (
            with needed as (
              select premises_id, activity, daterange(first_day, last_day, '[]') * so_far as days
              from step where batch_id = new.batch_id and first_day <@ so_far),
            entered as (
              select premises_id, activity, body_id, number_key, range_agg(days_left) as days
              from (
                  select premises_id, activity, range_merge(range_agg(days)) as span
                  from needed group by premises_id, activity
                ) stay
                join certificate using (premises_id),
                unnest(
                  datemultirange(daterange(first_day, last_day, '[]')) - (
                    select coalesce(range_agg(daterange(first_day, last_day, '[]')), datemultirange())
                    from suspension
                    where certificate_id = certificate.id and entry_only and rescinded_at is null)
                ) as days_left
              where body_id = any(new.accepted_body_ids) and verified_by is not null
                and activity = any(activities) and new.meat = any(meats)
                and daterange(first_day, last_day, '[]') && span
              group by premises_id, activity, body_id, number_key),
            certified as materialized (
              select premises_id, activity, range_agg(days_in_force) as days
              from entered, unnest(
                days - (
                  select coalesce(range_agg(daterange(first_day, last_day, '[]')), datemultirange())
                  from suspension
                  where premises_id = entered.premises_id and body_id = entered.body_id
                    and number_key = entered.number_key and not entry_only and rescinded_at is null)
              ) as days_in_force
              group by premises_id, activity, body_id)
            select bool_and(exists (
              select 1 from certified
              where premises_id = needed.premises_id and activity = needed.activity
                and days @> needed.days))
            from needed) is not true
          then broken = 'order_gets_covered_batch';
          else return null;
          end if;
          raise '% would be broken', broken using errcode = '23R01', constraint = broken;
        end $$
        """,
    ),
    // Stored suspensions now reach more entries, so this judges the orders again at the premises
    // where one does. A row of certified_days has what a body had certified before that suspension
    // was recorded, or with the largest id, after them all. So a step lasts until the latest that
    // has its days, and an order is lost along with the first of its steps. Entries that no
    // suspension tells apart are taken together.
    db.step(
      "list_orders_by_number_key",
      """
        create view every_step as
        select batch_id, turn, position, activity, premises_id, first_day, last_day from taken_back_step
        union all select batch_id, null, position, activity, premises_id, first_day, last_day from step;

        create table exposed_batch as
        select distinct batch_id from every_step where premises_id in (
          select premises_id from suspension join certificate other using (premises_id, body_id, number_key)
          where not entry_only and rescinded_at is null and other.verified_by is not null
            and lower(other.number) <> (select lower(number) from certificate where id = certificate_id));
        analyze exposed_batch;

        create table certified_days as
        select premises_id, body_id, activity, meat, until_id, range_agg(days_in_force) as days
        from (
            select premises_id, body_id, activities, meats,
              case when number_key in (select number_key from suspension) then number_key end,
              case when id in (select certificate_id from suspension where entry_only) then id end,
              range_agg(daterange(first_day, last_day, '[]'))
            from certificate
            where verified_by is not null
              and premises_id in (select premises_id from every_step join exposed_batch using (batch_id))
            group by 1, 2, 3, 4, 5, 6
          ) certificate (premises_id, body_id, activities, meats, number_key, id, days),
          lateral (
            select id from suspension
            where premises_id = certificate.premises_id and body_id = certificate.body_id
              and rescinded_at is null
            union all select 9223372036854775807
          ) recorded (until_id),
          unnest(
            certificate.days - (
              select coalesce(range_agg(daterange(first_day, last_day, '[]')), datemultirange())
              from suspension
              where premises_id = certificate.premises_id and body_id = certificate.body_id
                and number_key = certificate.number_key and rescinded_at is null
                and (certificate_id = certificate.id or not entry_only) and id < until_id)
          ) as days_in_force,
          unnest(activities) as activity, unnest(meats) as meat
        group by premises_id, body_id, activity, meat, until_id;
        create index on certified_days (premises_id, activity, meat);
        analyze certified_days;

        insert into notice
          (suspension_id, order_id, batch_id, accepted_body_ids, step_count, taken_back_count, delivered_on)
        select blamed.id, unnest(order_ids), batch_id, body_ids, step_count, taken_back_count, delivered_on
        from (
            select array_agg(id) as order_ids, batch_id, meat, delivered_on,
              case when status = 'delivered' then accepted_body_ids else array(
                select body_id from acceptance where customer_id = held.customer_id order by body_id)
              end as body_ids,
              case when status = 'delivered' then step_count
                else (select count(*) from step where batch_id = held.batch_id) end as step_count,
              case when status = 'delivered' then taken_back_count
                else (select count(*) from taken_back_step where batch_id = held.batch_id)
              end as taken_back_count
            from customer_order held where batch_id in (select batch_id from exposed_batch)
            group by 2, 3, 4, 5, 6, 7
          ) judged,
          lateral (
            select min(lasting.until_id)
            from (
                select distinct on (position) * from every_step
                where batch_id = judged.batch_id and position < step_count
                  and (turn is null or turn >= taken_back_count)
                order by position, turn nulls last
              ) had,
              lateral (
                select coalesce(max(until_id), 0) from certified_days
                where premises_id = had.premises_id and activity = had.activity and meat = judged.meat
                  and body_id = any(body_ids)
                  and days @> (
                    daterange(had.first_day, had.last_day, '[]') * daterange(null, delivered_on, '[]'))
              ) lasting (until_id)
            where delivered_on is null or had.first_day <= delivered_on
          ) blamed (id)
        where blamed.id not in (0, 9223372036854775807)
        on conflict do nothing;

        drop table certified_days, exposed_batch;
        drop view every_step
        """,
    ),
    // Premises that had been listed again stay as they are. The first listing keeps out any more.
    db.step(
      "premises_are_listed_once",
      """
        alter table premises add column is_repeat boolean not null default false, disable trigger user;
        update premises set is_repeat = true
        from (
          select id, min(id) over (partition by spelling_key(name), spelling_key(address)) as first_id
          from premises) listed
        where listed.id = premises.id and listed.id > first_id;
        alter table premises enable trigger user;
        drop index premises_once;
        create unique index premises_once on premises (spelling_key(name), spelling_key(address))
          where not is_repeat
        """,
    ),
    // A write with an idempotency key ends by updating the key's row. If the database scanned the
    // table for that, or had to add the new row to the index, then any such write could make a long
    // notice that had a key start again. So the table stays too large to scan, with room in each
    // page.
    db.step(
      "keep_idempotency_keys_apart",
      """
        alter table acted_once set (fillfactor = 50, vacuum_truncate = false);
        insert into acted_once (who, key, sum) select '', n, '' from generate_series(1, 5000) n;
        delete from acted_once where who = ''
        """,
    ),
  ]
}
