// The database as it is once every migration has run. database_steps.stet lists the migrations in
// order, and database_past.stet has those that were replaced, or that only mended old rows.
//
// ## Tables
// A `?` marks a column that may be null.
//
//   account          id, name, role, contact, token_hash?
//   acceptance       customer_id, body_id
//   body             id, name
//   premises         id, name, address, is_repeat
//   certificate      id, body_id, premises_id, number, number_key, activities, meats, first_day,
//                    last_day, verified_by?, verified_at?
//   suspension       id, certificate_id, premises_id, body_id, number_key, entry_only, first_day,
//                    last_day?, reason, recorded_by, recorded_at, rescinded_at?
//   batch            id, supplier_id, reference, meat, status
//   step             batch_id, position, activity, premises_id, first_day, last_day
//   taken_back_step  turn, and the columns of step
//   customer_order   id, customer_id, meat, details, status, batch_id?, accepted_body_ids?,
//                    step_count?, taken_back_count, delivered_on?
//   notice           suspension_id, order_id, batch_id, accepted_body_ids, step_count,
//                    taken_back_count, delivered_on?
//   acted_once       The library's table of idempotency keys
//
// A row of `certificate` is one entry of a certificate, and a row of `notice` is one line of a
// notice. A step's `position` is how many came before it, and its `turn` is how many its batch had
// lost before it. `is_repeat` marks premises that were listed twice while that was allowed.
//
// ## Rules in force
// On the right is the step that has the rule. One that's broken fails with the code 23R01, which
// the server reports as its own bug. Foreign keys, and checks within one row, are in the step that
// adds their column.
//
//   account
//     No token is stored for the admin                     admin_has_no_stored_token
//   premises
//     They never change                                    premises_are_final
//   certificate
//     A verified entry never changes                       verified_certificate_is_final
//     A verified entry is never deleted                    verified_certificate_is_kept
//     Its number_key is filled in                          add_number_key
//   suspension
//     It can only be shortened or rescinded                suspension_only_shrinks
//     It keeps its entry_only                              suspension_keeps_its_reach
//     It's never deleted                                   suspension_is_kept
//     Its entry's premises, body and key are filled in     add_number_key
//   batch
//     It keeps its supplier, reference and meat            batch_is_final
//     It never goes back to an earlier status              batch_never_returns
//   step
//     It never changes                                     step_is_final
//     It's added at the end, and not to a withdrawn batch  steps_are_added_at_the_end
//     Only the last is deleted, and not if it's the first  create_taken_back_step
//       or its batch is withdrawn
//   taken_back_step
//     It has just the steps that were deleted              create_taken_back_step
//     They never change                                    taken_back_step_is_final
//     They're never deleted                                taken_back_step_is_kept
//   customer_order
//     It keeps its customer and its meat                   order_keeps_customer_and_meat
//     A delivered or canceled one never changes            closed_order_is_final
//     It's never deleted                                   order_is_kept
//     It gets only a suitable batch (check_filled_order)   suspension_reaches_every_spelling
//     It records which steps that batch had                add_taken_back_counts
//   notice
//     A line never changes                                 notice_is_final
//     A line is never deleted                              notice_is_kept
//
// ## What's unique
//
//   A body's name, in any case                             create_directory
//   The spelling keys of premises' name and address        premises_are_listed_once
//   An entry's details, with its number in any case        create_certificate
//   A supplier's reference, unless its batch is withdrawn  create_batch
//   An order's line on one notice                          create_notice
part database_steps, database_past

import server/db
import server/db_rules
import server/idempotency_sql

// ## The coverage check

// A second opinion on coverage.stet, so it's worked out in another way: from the days that each
// body's certificates have left, once their suspensions are taken out. It adds those up once, and
// not for every step, since a suspension has to wait for it. As one of db_rules, it would make all
// writes of orders take turns, which serializable transactions have no need of.
//
// Two triggers call it: order_is_added_filled, from the step order_gets_suitable_batch, and
// order_is_filled, from add_taken_back_counts.
const suspension_reaches_every_spelling = db.step(
  "suspension_reaches_every_spelling",
  """
    create or replace function check_filled_order() returns trigger language plpgsql as $$
    declare
      broken text;
      so_far daterange := daterange(null, new.delivered_on, '[]');
    begin
      if not exists (
        select 1 from batch where id = new.batch_id and meat = new.meat
          and (status = 'available' or status = 'sold_out' and id = old.batch_id))
      then broken = 'order_gets_batch_on_offer';
      elsif new.accepted_body_ids <> array(
        select body_id from acceptance where customer_id = new.customer_id order by body_id)
      then broken = 'order_gets_accepted_bodies';
      elsif new.status = 'delivered' and (
        select range_agg(daterange(first_day, last_day, '[]'))
          @> daterange(min(first_day), new.delivered_on, '[]')
        from step where batch_id = new.batch_id and first_day <= new.delivered_on) is not true
      then broken = 'order_gets_accounted_day';
      elsif (
        with needed as (
          select premises_id, activity, daterange(first_day, last_day, '[]') * so_far as days
          from step where batch_id = new.batch_id and first_day <@ so_far),
        entered as (
          select premises_id, activity, body_id, number_key, range_agg(days_left) as days
          from (
              select premises_id, activity, range_merge(range_agg(days)) as span
              from needed group by premises_id, activity
            ) stay
            join certificate using (premises_id),
            unnest(
              datemultirange(daterange(first_day, last_day, '[]')) - (
                select coalesce(range_agg(daterange(first_day, last_day, '[]')), datemultirange())
                from suspension
                where certificate_id = certificate.id and entry_only and rescinded_at is null)
            ) as days_left
          where body_id = any(new.accepted_body_ids) and verified_by is not null
            and activity = any(activities) and new.meat = any(meats)
            and daterange(first_day, last_day, '[]') && span
          group by premises_id, activity, body_id, number_key),
        certified as materialized (
          select premises_id, activity, range_agg(days_in_force) as days
          from entered, unnest(
            days - (
              select coalesce(range_agg(daterange(first_day, last_day, '[]')), datemultirange())
              from suspension
              where premises_id = entered.premises_id and body_id = entered.body_id
                and number_key = entered.number_key and not entry_only and rescinded_at is null)
          ) as days_in_force
          group by premises_id, activity, body_id)
        select bool_and(exists (
          select 1 from certified
          where premises_id = needed.premises_id and activity = needed.activity
            and days @> needed.days))
        from needed) is not true
      then broken = 'order_gets_covered_batch';
      else return null;
      end if;
      raise '% would be broken', broken using errcode = '23R01', constraint = broken;
    end $$
    """,
)

// ## Spellings

// What's left of a text without its case, spaces, punctuation, dashes and invisible characters.
// They're listed, from Unicode 17, since the database's own classes depend on its locale. The
// tests' `is_filler` says which they are. Dropping one may let an accent join its letter.
pub const create_spelling_key = db.step(
  "create_spelling_key",
  """
    create function spelling_key(typed text) returns text language sql immutable strict
    return normalize(regexp_replace(lower(typed), '[
      \\u0001-\\u002f\\u003a-\\u0040\\u005b-\\u0060\\u007b-\\u00a1\\u00a7\\u00ab\\u00ad
      \\u00b6-\\u00b7\\u00bb\\u00bf\\u02d7\\u034f\\u037e\\u0387\\u055a-\\u055f\\u0589-\\u058a
      \\u05be\\u05c0\\u05c3\\u05c6\\u05f3-\\u05f4\\u0600-\\u0605\\u0609-\\u060a\\u060c-\\u060d
      \\u061b-\\u061f\\u0640\\u066a-\\u066d\\u06d4\\u06dd\\u0700-\\u070d\\u070f\\u07f7-\\u07f9
      \\u0830-\\u083e\\u085e\\u0890-\\u0891\\u08e2\\u0964-\\u0965\\u0970\\u09fd\\u0a76\\u0af0
      \\u0c77\\u0c84\\u0df4\\u0e4f\\u0e5a-\\u0e5b\\u0f04-\\u0f12\\u0f14\\u0f3a-\\u0f3d\\u0f85
      \\u0fd0-\\u0fd4\\u0fd9-\\u0fda\\u104a-\\u104f\\u10fb\\u115f-\\u1160\\u1360-\\u1368\\u1400
      \\u166e\\u1680\\u169b-\\u169c\\u16eb-\\u16ed\\u1735-\\u1736\\u17b4-\\u17b5\\u17d4-\\u17d6
      \\u17d8-\\u17da\\u1800-\\u180f\\u1944-\\u1945\\u1a1e-\\u1a1f\\u1aa0-\\u1aa6\\u1aa8-\\u1aad
      \\u1b4e-\\u1b4f\\u1b5a-\\u1b60\\u1b7d-\\u1b7f\\u1bfc-\\u1bff\\u1c3b-\\u1c3f\\u1c7e-\\u1c7f
      \\u1cc0-\\u1cc7\\u1cd3\\u2000-\\u2043\\u2045-\\u2051\\u2053-\\u206f\\u207b\\u207d-\\u207e
      \\u208b\\u208d-\\u208e\\u2212\\u2308-\\u230b\\u2329-\\u232a\\u2768-\\u2775\\u2796
      \\u27c5-\\u27c6\\u27e6-\\u27ef\\u2800\\u2983-\\u2998\\u29d8-\\u29db\\u29fc-\\u29fd
      \\u2cf9-\\u2cfc\\u2cfe-\\u2cff\\u2d70\\u2e00-\\u2e2e\\u2e30-\\u2e4f\\u2e52-\\u2e5d
      \\u3000-\\u3003\\u3008-\\u3011\\u3014-\\u301f\\u3030\\u303d\\u30a0\\u30fb\\u3164
      \\ua4fe-\\ua4ff\\ua60d-\\ua60f\\ua673\\ua67e\\ua6f2-\\ua6f7\\ua874-\\ua877\\ua8ce-\\ua8cf
      \\ua8f8-\\ua8fa\\ua8fc\\ua92e-\\ua92f\\ua95f\\ua9c1-\\ua9cd\\ua9de-\\ua9df\\uaa5c-\\uaa5f
      \\uaade-\\uaadf\\uaaf0-\\uaaf1\\uabeb\\ufd3e-\\ufd3f\\ufe00-\\ufe19\\ufe30-\\ufe52
      \\ufe54-\\ufe61\\ufe63\\ufe68\\ufe6a-\\ufe6b\\ufeff\\uff01-\\uff03\\uff05-\\uff0a
      \\uff0c-\\uff0f\\uff1a-\\uff1b\\uff1f-\\uff20\\uff3b-\\uff3d\\uff3f\\uff5b\\uff5d
      \\uff5f-\\uff65\\uffa0\\ufff0-\\ufffb\\U00010100-\\U00010102\\U0001039f\\U000103d0
      \\U0001056f\\U00010857\\U0001091f\\U0001093f\\U00010a50-\\U00010a58\\U00010a7f
      \\U00010af0-\\U00010af6\\U00010b39-\\U00010b3f\\U00010b99-\\U00010b9c\\U00010d6e\\U00010ead
      \\U00010ed0\\U00010f55-\\U00010f59\\U00010f86-\\U00010f89\\U00011047-\\U0001104d
      \\U000110bb-\\U000110c1\\U000110cd\\U00011140-\\U00011143\\U00011174-\\U00011175
      \\U000111c5-\\U000111c8\\U000111cd\\U000111db\\U000111dd-\\U000111df\\U00011238-\\U0001123d
      \\U000112a9\\U000113d4-\\U000113d5\\U000113d7-\\U000113d8\\U0001144b-\\U0001144f
      \\U0001145a-\\U0001145b\\U0001145d\\U000114c6\\U000115c1-\\U000115d7\\U00011641-\\U00011643
      \\U00011660-\\U0001166c\\U000116b9\\U0001173c-\\U0001173e\\U0001183b\\U00011944-\\U00011946
      \\U000119e2\\U00011a3f-\\U00011a46\\U00011a9a-\\U00011a9c\\U00011a9e-\\U00011aa2
      \\U00011b00-\\U00011b09\\U00011be1\\U00011c41-\\U00011c45\\U00011c70-\\U00011c71
      \\U00011ef7-\\U00011ef8\\U00011f43-\\U00011f4f\\U00011fff\\U00012470-\\U00012474
      \\U00012ff1-\\U00012ff2\\U00013430-\\U0001343f\\U00016a6e-\\U00016a6f\\U00016af5
      \\U00016b37-\\U00016b3b\\U00016b44\\U00016d6d-\\U00016d6f\\U00016e97-\\U00016e9a\\U00016fe2
      \\U0001bc9f-\\U0001bca3\\U0001d173-\\U0001d17a\\U0001da87-\\U0001da8b\\U0001e5ff
      \\U0001e95e-\\U0001e95f\\U000e0000-\\U000e0fff
      ]', '', 'g'))
    """,
)
