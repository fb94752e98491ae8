// Migrations that every database still runs, though their functions have since been replaced, or
// they only mended the rows that an older build had left. For today's rules, see database.stet.
part of database

// ## Functions that were replaced

// When this was written, all of a batch's steps came in one statement. steps_are_added_at_the_end
// replaces the function, and the trigger remains.
const batch_gains_no_step = db.step(
  "batch_gains_no_step",
  """
    create function check_added_steps() returns trigger language plpgsql as $$
    begin
      if exists (
        select 1 from added group by batch_id
        having count(*) <> (select count(*) from step where step.batch_id = added.batch_id))
      then
        raise 'that batch has its steps' using errcode = '23R01', constraint = 'batch_gains_no_step';
      end if;
      return null;
    end $$;
    create trigger steps_are_added after insert on step referencing new table as added
      for each statement execute function check_added_steps()
    """,
)

// The first check_filled_order. Only its trigger order_is_added_filled remains.
const order_gets_suitable_batch = db.step(
  "order_gets_suitable_batch",
  """
    create function check_filled_order() returns trigger language plpgsql as $$
    declare broken text;
    begin
      if not exists (
        select 1 from batch where id = new.batch_id and meat = new.meat
          and (status = 'available' or status = 'sold_out' and id = old.batch_id))
      then broken = 'order_gets_batch_on_offer';
      elsif new.accepted_body_ids <> array(
        select body_id from acceptance where customer_id = new.customer_id order by body_id)
      then broken = 'order_gets_accepted_bodies';
      elsif (
        select bool_and(exists (
          select 1
          from certificate, unnest(
            datemultirange(daterange(certificate.first_day, certificate.last_day, '[]')) - (
              select coalesce(range_agg(daterange(first_day, last_day, '[]')), datemultirange())
              from suspension where certificate_id = certificate.id and rescinded_at is null)
          ) as days_in_force
          where premises_id = step.premises_id and body_id = any(new.accepted_body_ids)
            and step.activity = any(activities) and new.meat = any(meats)
            and verified_by is not null
            and certificate.first_day <= step.last_day and certificate.last_day >= step.first_day
          group by body_id
          having range_agg(days_in_force) @> daterange(step.first_day, step.last_day, '[]')))
        from step where batch_id = new.batch_id) is not true
      then broken = 'order_gets_covered_batch';
      else return null;
      end if;
      raise '% would be broken', broken using errcode = '23R01', constraint = broken;
    end $$;
    create trigger order_is_added_filled after insert on customer_order for each row
      when (new.batch_id is not null) execute function check_filled_order();
    create trigger order_is_filled after update on customer_order for each row
      when (new.batch_id is not null and (new.status, new.batch_id, new.accepted_body_ids)
        is distinct from (old.status, old.batch_id, old.accepted_body_ids))
      execute function check_filled_order()
    """,
)

// The second check_filled_order, which had a suspension reach its certificate's other entries.
const suspension_reaches_every_entry = db.step(
  "suspension_reaches_every_entry",
  """
    create or replace function check_filled_order() returns trigger language plpgsql as $$
    declare broken text;
    begin
      if not exists (
        select 1 from batch where id = new.batch_id and meat = new.meat
          and (status = 'available' or status = 'sold_out' and id = old.batch_id))
      then broken = 'order_gets_batch_on_offer';
      elsif new.accepted_body_ids <> array(
        select body_id from acceptance where customer_id = new.customer_id order by body_id)
      then broken = 'order_gets_accepted_bodies';
      elsif (
        select bool_and(exists (
          select 1
          from certificate, unnest(
            datemultirange(daterange(certificate.first_day, certificate.last_day, '[]')) - (
              select coalesce(range_agg(daterange(first_day, last_day, '[]')), datemultirange())
              from suspension
              where premises_id = certificate.premises_id and body_id = certificate.body_id
                and lower_number = lower(certificate.number) and rescinded_at is null
                and (certificate_id = certificate.id or not entry_only))
          ) as days_in_force
          where premises_id = step.premises_id and body_id = any(new.accepted_body_ids)
            and step.activity = any(activities) and new.meat = any(meats)
            and verified_by is not null
            and certificate.first_day <= step.last_day and certificate.last_day >= step.first_day
          group by body_id
          having range_agg(days_in_force) @> daterange(step.first_day, step.last_day, '[]')))
        from step where batch_id = new.batch_id) is not true
      then broken = 'order_gets_covered_batch';
      else return null;
      end if;
      raise '% would be broken', broken using errcode = '23R01', constraint = broken;
    end $$
    """,
)

// The third check_filled_order, which judged a delivery by its day.
const delivery_goes_by_its_day = db.step(
  "delivery_goes_by_its_day",
  """
    create or replace function check_filled_order() returns trigger language plpgsql as $$
    declare
      broken text;
      so_far daterange := daterange(null, new.delivered_on, '[]');
    begin
      if not exists (
        select 1 from batch where id = new.batch_id and meat = new.meat
          and (status = 'available' or status = 'sold_out' and id = old.batch_id))
      then broken = 'order_gets_batch_on_offer';
      elsif new.accepted_body_ids <> array(
        select body_id from acceptance where customer_id = new.customer_id order by body_id)
      then broken = 'order_gets_accepted_bodies';
      elsif new.status = 'delivered' and (
        select range_agg(daterange(first_day, last_day, '[]'))
          @> daterange(min(first_day), new.delivered_on, '[]')
        from step where batch_id = new.batch_id and first_day <= new.delivered_on) is not true
      then broken = 'order_gets_accounted_day';
      elsif (
        select bool_and(exists (
          select 1
          from certificate, unnest(
            datemultirange(daterange(certificate.first_day, certificate.last_day, '[]')) - (
              select coalesce(range_agg(daterange(first_day, last_day, '[]')), datemultirange())
              from suspension
              where premises_id = certificate.premises_id and body_id = certificate.body_id
                and lower_number = lower(certificate.number) and rescinded_at is null
                and (certificate_id = certificate.id or not entry_only))
          ) as days_in_force
          where premises_id = step.premises_id and body_id = any(new.accepted_body_ids)
            and step.activity = any(activities) and new.meat = any(meats)
            and verified_by is not null
            and certificate.first_day <= step.last_day and certificate.last_day >= step.first_day
          group by body_id
          having range_agg(days_in_force) @> (daterange(step.first_day, step.last_day, '[]') * so_far)))
        from step where batch_id = new.batch_id and first_day <@ so_far) is not true
      then broken = 'order_gets_covered_batch';
      else return null;
      end if;
      raise '% would be broken', broken using errcode = '23R01', constraint = broken;
    end $$
    """,
)

// add_taken_back_counts replaces the function and both triggers.
const order_gets_every_step = db.step(
  "order_gets_every_step",
  """
    create function check_step_count() returns trigger language plpgsql as $$
    begin
      if new.step_count <> (select count(*) from step where batch_id = new.batch_id) then
        raise 'that batch has other steps' using errcode = '23R01', constraint = 'order_gets_every_step';
      end if;
      return null;
    end $$;
    create trigger steps_are_counted
      after insert or update of status, batch_id, accepted_body_ids, step_count on customer_order
      for each row when (new.batch_id is not null) execute function check_step_count();
    drop trigger order_is_filled on customer_order;
    create trigger order_is_filled after update on customer_order for each row
      when (new.batch_id is not null
        and (new.status, new.batch_id, new.accepted_body_ids, new.step_count)
        is distinct from (old.status, old.batch_id, old.accepted_body_ids, old.step_count))
      execute function check_filled_order()
    """,
)

// ## Rows that were mended

// The admin signs in by ADMIN_TOKEN alone, so that changing it locks everyone else out.
pub const end_admin_stored_token =
  db.step("end_admin_stored_token", "update account set token_hash = null where id = 1")

// Allocated orders used to be judged by the bodies that they were allocated under. For each whose
// customer had changed those, this finds how far through the suspensions it stays covered, and
// lists it under the first that it doesn't survive. An id of 0 stands for having none at all. Every
// suspension that was stored before this step is entry_only.
const list_orders_by_present_bodies = db.step(
  "list_orders_by_present_bodies",
  """
    insert into notice (suspension_id, order_id, batch_id, accepted_body_ids)
    select blamed.id, held.id, held.batch_id, present.body_ids
    from customer_order held,
      lateral (
        select array(
          select body_id from acceptance where customer_id = held.customer_id order by body_id)
      ) present (body_ids),
      lateral (
        select min(latest.id)
        from (
          select 0 union select id from suspension
          where premises_id in (select premises_id from step where batch_id = held.batch_id)
        ) latest (id)
        where exists (
          select 1 from step where batch_id = held.batch_id and not exists (
            select 1
            from certificate, unnest(
              datemultirange(daterange(certificate.first_day, certificate.last_day, '[]')) - (
                select coalesce(range_agg(daterange(first_day, last_day, '[]')), datemultirange())
                from suspension
                where id <= latest.id and rescinded_at is null and certificate_id = certificate.id)
            ) as days_in_force
            where premises_id = step.premises_id and body_id = any(present.body_ids)
              and step.activity = any(activities) and held.meat = any(meats)
              and verified_by is not null
            group by body_id
            having range_agg(days_in_force) @> daterange(step.first_day, step.last_day, '[]')))
      ) blamed (id)
    where held.status = 'allocated' and held.accepted_body_ids <> present.body_ids
      and blamed.id > 0
    on conflict do nothing
    """,
)

// add_number_key made stored suspensions reach more entries, so this judges the orders again at the
// premises where one does. A row of certified_days has what a body had certified before that
// suspension was recorded, or with the largest id, after them all. So a step lasts until the latest
// that has its days, and an order is lost along with the first of its steps. Entries that no
// suspension tells apart are taken together.
pub const list_orders_by_number_key = db.step(
  "list_orders_by_number_key",
  """
    create view every_step as
    select batch_id, turn, position, activity, premises_id, first_day, last_day from taken_back_step
    union all select batch_id, null, position, activity, premises_id, first_day, last_day from step;

    create table exposed_batch as
    select distinct batch_id from every_step where premises_id in (
      select premises_id from suspension join certificate other using (premises_id, body_id, number_key)
      where not entry_only and rescinded_at is null and other.verified_by is not null
        and lower(other.number) <> (select lower(number) from certificate where id = certificate_id));
    analyze exposed_batch;

    create table certified_days as
    select premises_id, body_id, activity, meat, until_id, range_agg(days_in_force) as days
    from (
        select premises_id, body_id, activities, meats,
          case when number_key in (select number_key from suspension) then number_key end,
          case when id in (select certificate_id from suspension where entry_only) then id end,
          range_agg(daterange(first_day, last_day, '[]'))
        from certificate
        where verified_by is not null
          and premises_id in (select premises_id from every_step join exposed_batch using (batch_id))
        group by 1, 2, 3, 4, 5, 6
      ) certificate (premises_id, body_id, activities, meats, number_key, id, days),
      lateral (
        select id from suspension
        where premises_id = certificate.premises_id and body_id = certificate.body_id
          and rescinded_at is null
        union all select 9223372036854775807
      ) recorded (until_id),
      unnest(
        certificate.days - (
          select coalesce(range_agg(daterange(first_day, last_day, '[]')), datemultirange())
          from suspension
          where premises_id = certificate.premises_id and body_id = certificate.body_id
            and number_key = certificate.number_key and rescinded_at is null
            and (certificate_id = certificate.id or not entry_only) and id < until_id)
      ) as days_in_force,
      unnest(activities) as activity, unnest(meats) as meat
    group by premises_id, body_id, activity, meat, until_id;
    create index on certified_days (premises_id, activity, meat);
    analyze certified_days;

    insert into notice
      (suspension_id, order_id, batch_id, accepted_body_ids, step_count, taken_back_count, delivered_on)
    select blamed.id, unnest(order_ids), batch_id, body_ids, step_count, taken_back_count, delivered_on
    from (
        select array_agg(id) as order_ids, batch_id, meat, delivered_on,
          case when status = 'delivered' then accepted_body_ids else array(
            select body_id from acceptance where customer_id = held.customer_id order by body_id)
          end as body_ids,
          case when status = 'delivered' then step_count
            else (select count(*) from step where batch_id = held.batch_id) end as step_count,
          case when status = 'delivered' then taken_back_count
            else (select count(*) from taken_back_step where batch_id = held.batch_id)
          end as taken_back_count
        from customer_order held where batch_id in (select batch_id from exposed_batch)
        group by 2, 3, 4, 5, 6, 7
      ) judged,
      lateral (
        select min(lasting.until_id)
        from (
            select distinct on (position) * from every_step
            where batch_id = judged.batch_id and position < step_count
              and (turn is null or turn >= taken_back_count)
            order by position, turn nulls last
          ) had,
          lateral (
            select coalesce(max(until_id), 0) from certified_days
            where premises_id = had.premises_id and activity = had.activity and meat = judged.meat
              and body_id = any(body_ids)
              and days @> (
                daterange(had.first_day, had.last_day, '[]') * daterange(null, delivered_on, '[]'))
          ) lasting (until_id)
        where delivered_on is null or had.first_day <= delivered_on
      ) blamed (id)
    where blamed.id not in (0, 9223372036854775807)
    on conflict do nothing;

    drop table certified_days, exposed_batch;
    drop view every_step
    """,
)
