// The tables, and the rules that the database enforces on them.
import server/db
import server/db_rules
import server/idempotency_sql

pub type Migrations {}

// At startup the server runs any of these that it hasn't run before. To change a table, add a step
// at the end, and never edit one that has run.
pub Migrations is db.Schema {
  steps = [
    // Another app has another id, so neither starts on the other's database.
    db.app_id("ddc59913645b004b"),
    idempotency_sql.create_table,
    db.step(
      "create_account",
      """
        create table account (
          id bigserial primary key,
          name text not null,
          role text not null,
          token_hash bytea unique);
        insert into account (name, role) values ('admin', 'admin')
        """,
    ),
    db.step(
      "create_branch",
      "create table branch (id bigserial primary key, name text not null unique)",
    ),
    db.step(
      "add_account_branch",
      """
        alter table account
          add column branch_id bigint references branch,
          add constraint only_cashiers_have_branches
            check ((role = 'cashier') = (branch_id is not null))
        """,
    ),
    db.step(
      "create_bank",
      "create table bank (id bigserial primary key, name text not null unique)",
    ),
    db.step(
      "create_denomination",
      """
        create table denomination (
          id bigserial primary key,
          face_value numeric(15, 2) not null unique,
          bundle_size bigint not null,
          batch_size bigint not null,
          reserve_percent numeric(4, 1) not null,
          yearly_growth_percent numeric(4, 1) not null,
          assumed_life_days bigint not null)
        """,
    ),
    db.step(
      "create_books",
      """
        create table supply (
          id bigint primary key references denomination,
          printed bigint not null default 0,
          circulating bigint not null default 0 check (circulating >= 0),
          destroyed bigint not null default 0 check (destroyed >= 0));
        create table vault (
          denomination_id bigint not null references supply,
          branch_id bigint not null references branch,
          in_transit bigint not null check (in_transit >= 0),
          ready bigint not null check (ready >= 0),
          unsorted bigint not null check (unsorted >= 0),
          worn bigint not null check (worn >= 0),
          primary key (denomination_id, branch_id))
        """,
    ),
    db_rules.always(
      "books_balance",
      "supply",
      """
        printed = circulating + destroyed + (
          select coalesce(sum(in_transit + ready + unsorted + worn), 0)
          from vault where denomination_id = supply.id)
        """,
    ),
    db.step(
      "create_movement",
      """
        create table movement (
          id bigserial primary key,
          status text not null,
          kind text not null,
          denomination_id bigint not null references supply,
          day date not null,
          notes bigint not null check (notes > 0),
          branch_id bigint references branch,
          from_branch_id bigint references branch,
          bank_id bigint references bank,
          worn bigint check (worn between 0 and notes),
          settles_id bigint references movement,
          recorded_by bigint not null references account,
          recorded_at timestamptz not null default now());
        create unique index opened_once on movement (denomination_id, coalesce(branch_id, 0))
          where kind = 'opening' and status = 'done';
        create unique index settled_once on movement (settles_id)
          where settles_id is not null and status = 'done'
        """,
    ),
    db.step(
      "create_print_order",
      """
        create table print_order (
          id bigserial primary key,
          denomination_id bigint not null references denomination,
          year bigint not null,
          notes bigint not null check (notes > 0),
          is_canceled boolean not null default false);
        alter table movement add column order_id bigint references print_order;
        create index movement_by_order on movement (order_id) where order_id is not null
        """,
    ),
    db.step(
      "index_journal",
      """
        create index movement_by_branch on movement (branch_id, id);
        create index movement_by_sender on movement (from_branch_id, id)
          where from_branch_id is not null;
        create index movement_by_status on movement (status, id)
        """,
    ),
    db.step(
      "add_voiding",
      """
        alter table movement
          add column voided_by bigint references account,
          add column voided_at timestamptz,
          add constraint void_is_signed check ((status = 'void') = (voided_by is not null));
        create index pending_by_vault on movement (denomination_id, branch_id)
          where status = 'pending'
        """,
    ),
    db_rules.always(
      "pending_notes_are_held",
      "vault",
      """
        (unsorted, in_transit) = (
          select coalesce(sum(notes) filter (where kind = 'deposit'), 0),
            coalesce(sum(notes) filter (where kind <> 'deposit'), 0)
          from movement
          where denomination_id = vault.denomination_id and branch_id = vault.branch_id
            and status = 'pending')
        """,
    ),
    db.step(
      "add_circulation_change",
      """
        alter table movement add column circulation_change bigint not null generated always as (
          case
            when kind = 'issue' or (kind = 'opening' and branch_id is null) then notes
            when kind = 'deposit' then -notes
            else 0
          end) stored;
        create index movement_by_day on movement (denomination_id, day)
        """,
    ),
    db.step(
      "create_holiday",
      """
        create table holiday (
          id bigserial primary key,
          name text not null,
          denomination_id bigint references denomination,
          first_day date not null,
          last_day date not null check (last_day >= first_day),
          uplift_percent numeric(4, 1) not null)
        """,
    ),
    // Adding up the whole journal at each commit would be too slow, so a trigger keeps its totals,
    // and nothing else may write them. A row with no branch has the opening balance of circulation.
    db.step(
      "create_journal_total",
      """
        create table journal_total (
          denomination_id bigint not null,
          branch_id bigint,
          printed bigint not null,
          circulating bigint not null,
          destroyed bigint not null,
          in_transit bigint not null,
          ready bigint not null,
          unsorted bigint not null,
          worn bigint not null,
          foreign key (denomination_id, branch_id) references vault initially deferred);
        create unique index totaled_once on journal_total (denomination_id, coalesce(branch_id, 0));

        create function effects_of(m movement) returns setof journal_total
        language sql immutable as $$
          select m.denomination_id, m.branch_id,
            case when m.kind in ('opening', 'printing') then m.notes else 0 end as printed,
            m.circulation_change as circulating,
            case when m.kind = 'destruction' then m.notes else 0 end as destroyed,
            case when m.kind in ('printing', 'shipment') then m.notes
              when m.kind = 'arrival' then -m.notes else 0 end as in_transit,
            case when m.kind in ('opening', 'arrival') and m.branch_id is not null then m.notes
              when m.kind = 'sorting' then m.notes - m.worn
              when m.kind = 'issue' then -m.notes else 0 end as ready,
            case when m.kind = 'deposit' then m.notes
              when m.kind = 'sorting' then -m.notes else 0 end as unsorted,
            case when m.kind = 'sorting' then m.worn
              when m.kind = 'destruction' then -m.notes else 0 end as worn
          where m.status <> 'void'
          union all
          select m.denomination_id, m.from_branch_id, 0, 0, 0, 0, -m.notes as ready, 0, 0
          where m.status <> 'void' and m.kind = 'shipment'
        $$;

        create function keep_journal_total() returns trigger language plpgsql as $$
        begin
          insert into journal_total as total
          select denomination_id, branch_id, sum(sign * printed), sum(sign * circulating),
            sum(sign * destroyed), sum(sign * in_transit), sum(sign * ready), sum(sign * unsorted),
            sum(sign * worn)
          from (select 1 as sign, * from effects_of(new)
            union all select -1, * from effects_of(old)) effects
          group by denomination_id, branch_id
          on conflict (denomination_id, coalesce(branch_id, 0)) do update
          set printed = total.printed + excluded.printed,
            circulating = total.circulating + excluded.circulating,
            destroyed = total.destroyed + excluded.destroyed,
            in_transit = total.in_transit + excluded.in_transit,
            ready = total.ready + excluded.ready,
            unsorted = total.unsorted + excluded.unsorted,
            worn = total.worn + excluded.worn;
          return null;
        end $$;
        create trigger keep_journal_total after insert or update or delete on movement
          for each row execute function keep_journal_total();

        insert into journal_total
        select effect.denomination_id, effect.branch_id, sum(printed), sum(circulating),
          sum(destroyed), sum(in_transit), sum(ready), sum(unsorted), sum(effect.worn)
        from movement, effects_of(movement) effect
        group by effect.denomination_id, effect.branch_id;

        create function refuse_direct_write() returns trigger language plpgsql as $$
        begin
          raise check_violation using constraint = 'only_movements_change_totals';
        end $$;
        create trigger refuse_direct_write
          before insert or update or delete or truncate on journal_total
          when (pg_trigger_depth() = 0) execute function refuse_direct_write()
        """,
    ),
    // The books come from `Movement.transfers`, and the life from `circulation_change`, so this
    // also checks that those two agree.
    db_rules.always(
      "supply_follows_journal",
      "supply",
      """
        (printed, circulating, destroyed) = (
          select coalesce(sum(printed), 0), coalesce(sum(circulating), 0),
            coalesce(sum(destroyed), 0)
          from journal_total where denomination_id = supply.id)
        """,
    ),
    db_rules.always(
      "vault_follows_journal",
      "vault",
      """
        (in_transit, ready, unsorted, worn) = (
          select in_transit, ready, unsorted, worn from journal_total
          where denomination_id = vault.denomination_id and branch_id = vault.branch_id)
        """,
    ),
    // The totals wouldn't notice a change of day, which the forecasts depend on.
    db_rules.on_update(
      "only_a_status_changes",
      "movement",
      """
        old.status <> 'void'
          and (new.id, new.kind, new.denomination_id, new.day, new.notes, new.branch_id,
            new.from_branch_id, new.bank_id, new.order_id, new.worn, new.settles_id,
            new.recorded_by, new.recorded_at)
          is not distinct from (old.id, old.kind, old.denomination_id, old.day, old.notes,
            old.branch_id, old.from_branch_id, old.bank_id, old.order_id, old.worn, old.settles_id,
            old.recorded_by, old.recorded_at)
        """,
    ),
    db_rules.on_delete("movements_are_kept", "movement", "false"),
    db_rules.on_insert(
      "settles_a_whole_movement",
      "movement",
      """
        new.kind not in ('sorting', 'arrival') or exists (
          select 1 from movement settled
          where settled.id = new.settles_id and settled.status = 'done' and settled.day <= new.day
            and (settled.denomination_id, settled.branch_id, settled.notes)
              = (new.denomination_id, new.branch_id, new.notes)
            and (settled.kind, new.kind)
              in (('deposit', 'sorting'), ('printing', 'arrival'), ('shipment', 'arrival')))
        """,
    ),
    // A stored token would outlast a change of ADMIN_TOKEN.
    db.step(
      "first_admin_has_no_stored_token",
      """
        update account set token_hash = null where id = 1;
        alter table account
          add constraint first_admin_has_no_stored_token check (id <> 1 or token_hash is null)
        """,
    ),
    // Finds a vault's first issue or sorting, without reading the years since.
    db.step(
      "index_trade_by_vault",
      """
        create index concurrently if not exists trade_by_vault
          on movement (denomination_id, branch_id, day)
          where kind in ('issue', 'sorting') and status <> 'void'
        """,
    ),
    db.step(
      "add_transit_days",
      """
        alter table branch
          add column transit_days bigint not null default 2 check (transit_days between 1 and 60)
        """,
    ),
    db.step(
      "create_delivery",
      """
        create table delivery (
          order_id bigint not null references print_order,
          to_branch_id bigint not null references branch,
          due_day date not null,
          notes bigint not null check (notes > 0),
          primary key (order_id, due_day, to_branch_id))
        """,
    ),
  ]
}
