// The tables, and the rules that the database keeps whichever route writes to them.
//
// The steps are a history, so some of what they say has been replaced, and each such place is
// marked. Besides the tables' own constraints, these rules hold today:
//
//   A job's weights balance               job_balances_with_transfers
//   A new job's difference is at most 5%  difference_is_small
//   A heap is the sum of its records      heap_adds_up_with_transfers
//   A pile is the sum of its records      pile_adds_up
//   A sale is the sum of its deliveries   sale_adds_up
//   A sale's status, and at most 5% over  sale_may_be_over
//   No kind leads back to itself          no_kind_loop, no_kind_loop_by_correction
//   A job only takes an earlier place     job_takes_a_place
//   The admin has no stored token         admin_has_no_stored_token
//   The numbers of grades, kinds, heaps   grade_quota, kind_quota, heap_quota
import server/db
import server/db_rules
import server/idempotency_sql

pub type Migrations {}

// At startup the server runs any of these that it hasn't run before. To change a table, add a step
// at the end, and never edit one that has run.
pub Migrations is db.Schema {
  steps = [
    // Another app has another id, so neither starts on the other's database. Only change it if you
    // copy this project to begin a new app.
    db.app_id("11d647a96537ea86"),
    idempotency_sql.create_table,
    db.step(
      "create_account",
      """
        create table account (
          id bigserial primary key,
          name text not null,
          role text not null,
          token_hash bytea unique);
        insert into account (name, role) values ('admin', 'owner')
        """,
    ),
    db.step(
      "create_grade",
      """
        create table grade (
          id bigserial primary key,
          name text not null unique,
          metal text not null,
          price_per_kg numeric(11, 4) not null check (price_per_kg >= 0),
          pile_kg numeric(11, 3) not null default 0 check (pile_kg between 0 and 10000000))
        """,
    ),
    db.step(
      "create_kind",
      """
        create table kind (
          id bigserial primary key,
          name text not null unique,
          unsorted_price_per_kg numeric(11, 4) not null check (unsorted_price_per_kg >= 0))
        """,
    ),
    db.step(
      "create_rates",
      """
        create table rates (
          is_only_row boolean primary key default true check (is_only_row),
          labor_per_hour numeric(9, 2) not null check (labor_per_hour >= 0),
          disposal_per_kg numeric(11, 4) not null check (disposal_per_kg >= 0),
          margin_percent numeric(5, 2) not null check (margin_percent between 0 and 100))
        """,
    ),

    // The reports work on all grades and kinds at once, so their numbers are limited.
    db_rules.on_insert(
      "grade_quota",
      "grade",
      "(select count(*) from grade) <= 200",
      message: "A yard can have 200 grades.",
    ),
    db_rules.on_insert(
      "kind_quota",
      "kind",
      "(select count(*) from kind) <= 200",
      message: "A yard can have 200 kinds.",
    ),
    db.step(
      "create_heap",
      """
        create table heap (
          id bigserial primary key,
          name text not null unique,
          kind_id bigint not null references kind,
          kg numeric(11, 3) not null default 0 check (kg between 0 and 10000000))
        """,
    ),
    db_rules.on_insert(
      "heap_quota",
      "heap",
      "(select count(*) from heap) <= 10000",
      message: "A yard can have 10,000 heaps. Use an empty one again.",
    ),
    db.step(
      "create_purchase",
      """
        create table purchase (
          id bigserial primary key,
          heap_id bigint not null references heap,
          seller text not null,
          kg numeric(10, 3) not null check (kg > 0),
          price_per_kg numeric(11, 4) not null check (price_per_kg >= 0),
          paid numeric(15, 2) not null,
          ceiling_per_kg numeric(11, 4),
          is_over_ceiling boolean not null
            generated always as (coalesce(price_per_kg > ceiling_per_kg, false)) stored,
          recorded_by bigint not null references account,
          recorded_at timestamptz not null default now(),
          voided_by bigint references account,
          voided_at timestamptz);
        create index purchase_by_heap on purchase (heap_id, id)
        """,
    ),
    db.step(
      "create_job",
      """
        create table job (
          id bigserial primary key,
          heap_id bigint not null references heap,
          hours numeric(6, 2) not null check (hours > 0),
          input_kg numeric(10, 3) not null check (input_kg >= 1),
          waste_kg numeric(10, 3) not null check (waste_kg between 0 and input_kg),
          difference_kg numeric(10, 3) not null,
          difference_reason text,
          recorded_by bigint not null references account,
          recorded_at timestamptz not null default now(),
          voided_by bigint references account,
          voided_at timestamptz,
          constraint difference_is_explained check (difference_kg = 0 or difference_reason is not null),
          constraint metal_fits_input check (waste_kg + difference_kg >= 0));
        create index job_by_heap on job (heap_id, id);
        create table output (
          job_id bigint not null references job,
          grade_id bigint not null references grade,
          kg numeric(10, 3) not null check (kg > 0),
          primary key (job_id, grade_id));
        create index output_by_grade on output (grade_id)
        """,
    ),

    // No longer in force: job_balances_with_transfers replaces it.
    db_rules.always(
      "job_balances",
      "job",
      """
        input_kg = (select coalesce(sum(kg), 0) from output where job_id = job.id) + waste_kg + difference_kg
        """,
    ),

    // The status and the limit on delivered_kg are no longer in force: sale_may_be_over replaces
    // them.
    db.step(
      "create_sale",
      """
        create table sale (
          id bigserial primary key,
          grade_id bigint not null references grade,
          buyer text not null,
          kg numeric(10, 3) not null check (kg > 0),
          due_on date not null,
          delivered_kg numeric(10, 3) not null default 0 check (delivered_kg between 0 and kg),
          is_canceled boolean not null default false,
          status text not null generated always as (
            case when is_canceled then 'canceled'
              when delivered_kg = kg then 'delivered'
              else 'open' end) stored,
          unique (id, grade_id));
        create index sale_by_status on sale (status, id);
        create table delivery (
          id bigserial primary key,
          sale_id bigint not null,
          grade_id bigint not null references grade,
          kg numeric(10, 3) not null check (kg > 0),
          recorded_by bigint not null references account,
          recorded_at timestamptz not null default now(),
          voided_by bigint references account,
          voided_at timestamptz,
          foreign key (sale_id, grade_id) references sale (id, grade_id));
        create index delivery_by_sale on delivery (sale_id, id);
        create index delivery_by_grade on delivery (grade_id)
        """,
    ),
    db_rules.always(
      "sale_adds_up",
      "sale",
      """
        delivered_kg = (select coalesce(sum(kg), 0) from delivery
          where sale_id = sale.id and voided_at is null)
        """,
    ),
    db.step(
      "create_adjustment",
      """
        create table adjustment (
          id bigserial primary key,
          heap_id bigint references heap,
          grade_id bigint references grade,
          change_kg numeric(11, 3) not null check (change_kg <> 0),
          reason text not null,
          recorded_by bigint not null references account,
          recorded_at timestamptz not null default now(),
          constraint adjusts_one_place check ((heap_id is null) <> (grade_id is null)));
        create index adjustment_by_heap on adjustment (heap_id);
        create index adjustment_by_grade on adjustment (grade_id)
        """,
    ),

    // No longer in force: heap_adds_up_with_transfers replaces it.
    db_rules.always(
      "heap_adds_up",
      "heap",
      """
        kg = (select coalesce(sum(kg), 0) from purchase
            where heap_id = heap.id and voided_at is null)
          + (select coalesce(sum(change_kg), 0) from adjustment where heap_id = heap.id)
          - (select coalesce(sum(input_kg), 0) from job
            where heap_id = heap.id and voided_at is null)
        """,
    ),

    // This and heap_adds_up_with_transfers keep metal from being counted twice. A job's outputs
    // can't be in the piles unless its input has left the heap.
    db_rules.always(
      "pile_adds_up",
      "grade",
      """
        pile_kg = (select coalesce(sum(output.kg), 0)
            from output join job on job.id = output.job_id
            where output.grade_id = grade.id and job.voided_at is null)
          + (select coalesce(sum(change_kg), 0) from adjustment where grade_id = grade.id)
          - (select coalesce(sum(kg), 0) from delivery
            where grade_id = grade.id and voided_at is null)
        """,
    ),

    // A stored token would let someone go on as the admin after ADMIN_TOKEN has been changed.
    db.step(
      "admin_has_no_stored_token",
      """
        update account set token_hash = null where id = 1;
        alter table account add constraint admin_has_no_stored_token
          check (id <> 1 or token_hash is null)
        """,
    ).ignorable(),

    // A constraint would refuse to void a job that was saved before there was a limit.
    db_rules.on_insert(
      "difference_is_small",
      "job",
      "100 * abs(new.difference_kg) <= 5 * new.input_kg",
    ),

    // A transfer is the weight that a job passed on to one heap.
    db.step(
      "create_transfer",
      """
        create table transfer (
          job_id bigint not null references job,
          heap_id bigint not null references heap,
          kg numeric(10, 3) not null check (kg > 0),
          primary key (job_id, heap_id));
        create index transfer_by_heap on transfer (heap_id, job_id)
        """,
    ),

    // Each of these is added before the rule that it replaces is dropped, so there's no gap.
    db_rules.always(
      "job_balances_with_transfers",
      "job",
      """
        input_kg = (select coalesce(sum(kg), 0) from output where job_id = job.id)
          + (select coalesce(sum(kg), 0) from transfer where job_id = job.id)
          + waste_kg + difference_kg
        """,
    ),
    db_rules.always(
      "heap_adds_up_with_transfers",
      "heap",
      """
        kg = (select coalesce(sum(kg), 0) from purchase
            where heap_id = heap.id and voided_at is null)
          + (select coalesce(sum(change_kg), 0) from adjustment where heap_id = heap.id)
          + (select coalesce(sum(transfer.kg), 0)
            from transfer join job on job.id = transfer.job_id
            where transfer.heap_id = heap.id and job.voided_at is null)
          - (select coalesce(sum(input_kg), 0) from job
            where heap_id = heap.id and voided_at is null)
        """,
    ),
    db_rules.drop("job_balances"),
    db_rules.drop("heap_adds_up"),

    // This reads every transfer, so a job's first transfer is checked for all of them.
    db_rules.on_insert(
      "no_kind_loop",
      "transfer",
      """
        exists (select from transfer where job_id = new.job_id and heap_id < new.heap_id)
          or not exists (
            with recursive link as (
              select distinct source.kind_id as from_kind, target.kind_id as to_kind
              from transfer join job on job.id = transfer.job_id
                join heap source on source.id = job.heap_id
                join heap target on target.id = transfer.heap_id
              where job.voided_at is null),
            own as (
              select heap.kind_id from job join heap on heap.id = job.heap_id where job.id = new.job_id),
            reached as (
              select link.to_kind from link join own on own.kind_id = link.from_kind
              union select link.to_kind from link join reached on reached.to_kind = link.from_kind)
            select from reached join own on own.kind_id = reached.to_kind)
        """,
    ),

    // `db_rules.on_update` would also run whenever a heap's weight changes, and make all of those
    // writes take turns. This only runs when its kind does.
    db.step(
      "no_kind_loop_by_correction",
      """
        create function refuse_kind_loop() returns trigger language plpgsql as $$
        begin
          if exists (
            with recursive link as (
              select distinct source.kind_id as from_kind, target.kind_id as to_kind
              from transfer join job on job.id = transfer.job_id
                join heap source on source.id = job.heap_id
                join heap target on target.id = transfer.heap_id
              where job.voided_at is null),
            reached as (
              select to_kind from link where from_kind = new.kind_id
              union select link.to_kind from link join reached on reached.to_kind = link.from_kind)
            select from reached where to_kind = new.kind_id)
          then
            raise check_violation using constraint = 'no_kind_loop_by_correction',
              message = 'a kind would lead back to itself';
          end if;
          return null;
        end $$;
        create constraint trigger no_kind_loop_by_correction after update of kind_id on heap
          deferrable initially deferred for each row when (new.kind_id <> old.kind_id)
          execute function refuse_kind_loop()
        """,
    ),

    // A job's place is its own id, unless it has taken another job's. It's stored, so that an index
    // can have jobs in order however often a place has changed hands.
    db.step(
      "job_takes_a_place",
      """
        alter table job
          add column in_place_of bigint references job,
          add column taken_place bigint,
          add constraint place_is_named check ((in_place_of is null) = (taken_place is null)),
          add constraint place_is_earlier check (taken_place <= in_place_of and in_place_of < id);
        create index job_by_named on job (in_place_of) where in_place_of is not null
        """,
    ),
    db.step(
      "index_job_by_place",
      """
        create index concurrently if not exists job_by_place
          on job ((heap_id + 0), coalesce(taken_place, id), id)
        """,
    ),

    // A trigger takes over the status, since giving it a new expression would rewrite the table
    // under any copy that's still serving. No sale is over its weight yet, so none changes.
    db.step(
      "sale_may_be_over",
      """
        alter table sale alter column status drop expression;
        alter table sale alter column status set default 'open',
          drop constraint sale_check,
          add constraint sale_check check (delivered_kg between 0 and 1.05 * kg);
        create function set_sale_status() returns trigger language plpgsql as $$
        begin
          new.status := case when new.is_canceled then 'canceled'
            when new.delivered_kg >= new.kg then 'delivered'
            else 'open' end;
          return new;
        end $$;
        create trigger set_sale_status before insert or update on sale
          for each row execute function set_sale_status()
        """,
    ),
  ]
}
