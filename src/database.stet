// The tables.
import server/db
import server/db_rules
import server/idempotency_sql

pub type Migrations {}

// At startup the server runs any of these that it hasn't run before. To change a table, add a step
// at the end, and never edit one that has run.
pub Migrations is db.Schema {
  steps = [
    // Another app has another id, so neither starts on the other's database. Only change it if you
    // copy this project to begin a new app.
    db.app_id("466fc5f492fa563c"),
    idempotency_sql.create_table,
    db.step(
      "create_person",
      """
        create table person (
          id bigserial primary key,
          given text not null,
          family text not null)
        """,
    ),
    db.step("add_token", "alter table person add column token_hash bytea unique"),
    db.step(
      "create_institution",
      """
        create table institution (
          id bigserial primary key,
          name text not null,
          address text not null)
        """,
    ),
    db.step(
      "create_profile_lists",
      """
        create table affiliation (
          person_id bigint not null references person,
          position integer not null,
          institution_id bigint not null references institution,
          primary key (person_id, position));
        create table held_grant (
          person_id bigint not null references person,
          position integer not null,
          funder_id bigint not null references institution,
          award text not null,
          primary key (person_id, position))
        """,
    ),
    db.step(
      "add_merges",
      """
        alter table person
          add column merged_into bigint references person,
          add column current_id bigint not null
            generated always as (coalesce(merged_into, id)) stored,
          add constraint duplicate_has_no_token check (merged_into is null or token_hash is null);
        create index on person (merged_into);
        create index on person (current_id);
        alter table institution
          add column merged_into bigint references institution,
          add column current_id bigint not null
            generated always as (coalesce(merged_into, id)) stored;
        create index on institution (merged_into);
        create index on institution (current_id)
        """,
    ),
    // Readers follow `current_id` just once.
    db_rules.always(
      "person_merges_are_flat",
      "person",
      """
        not exists (
          select 1 from person kept
          where kept.id = person.merged_into and kept.merged_into is not null)
        """,
    ),
    db_rules.always(
      "institution_merges_are_flat",
      "institution",
      """
        not exists (
          select 1 from institution kept
          where kept.id = institution.merged_into and kept.merged_into is not null)
        """,
    ),
    db.step(
      "create_paper",
      """
        create table paper (
          id bigserial primary key,
          title text not null,
          lead_id bigint not null references person);
        create table authorship (
          paper_id bigint not null references paper,
          position integer not null,
          person_id bigint not null references person,
          primary key (paper_id, position),
          unique (person_id, paper_id))
        """,
    ),
    db.step(
      "create_confirmation",
      """
        create table confirmation (
          paper_id bigint not null references paper,
          person_id bigint not null references person,
          primary key (paper_id, person_id));
        create index on confirmation (person_id)
        """,
    ),
    db.step(
      "create_submission",
      """
        create table submission (
          paper_id bigint primary key references paper,
          submitted_at timestamptz not null default now(),
          credits jsonb not null)
        """,
    ),
    db_rules.on_delete("submission_stays", "submission", "false"),
    db_rules.on_update(
      "only_authors_are_corrected",
      "submission",
      "new.credits - 'authors' = old.credits - 'authors'",
    ),
    db_rules.on_update(
      "submission_keeps_its_paper_and_time",
      "submission",
      "new.paper_id = old.paper_id and new.submitted_at = old.submitted_at",
    ),
    // A rule with a subquery copies each column that it reads, and for the largest paper's whole
    // credits that would take seconds.
    db.step(
      "add_submitted_authors",
      """
        alter table submission
          add column authors jsonb generated always as (credits -> 'authors') stored
        """,
    ),
    // This counts people and not entries, since a merged person may have several.
    db_rules.on_update(
      "one_persons_name_is_corrected",
      "submission",
      """
        (select
          bool_and(was.entry - 'name' - 'printed'
            is not distinct from now.entry - 'name' - 'printed')
          and count(distinct person.current_id) filter (where was.entry <> now.entry) <= 1
        from jsonb_array_elements(old.authors) with ordinality as was (entry, place)
        full join jsonb_array_elements(new.authors) with ordinality as now (entry, place)
          on now.place = was.place
        left join person on person.id = (was.entry ->> 'person_id')::bigint)
        """,
    ),
    db_rules.on_update(
      "submitted_paper_is_fixed",
      "paper",
      "not exists (select 1 from submission where submission.paper_id = old.id)",
    ),
    db_rules.on_insert(
      "submitted_paper_gains_no_author",
      "authorship",
      "not exists (select 1 from submission where submission.paper_id = new.paper_id)",
    ),
    db_rules.on_delete(
      "submitted_paper_loses_no_author",
      "authorship",
      "not exists (select 1 from submission where submission.paper_id = old.paper_id)",
    ),
    db_rules.on_insert(
      "submitted_paper_gains_no_confirmation",
      "confirmation",
      "not exists (select 1 from submission where submission.paper_id = new.paper_id)",
    ),
    db_rules.on_delete(
      "submitted_paper_loses_no_confirmation",
      "confirmation",
      "not exists (select 1 from submission where submission.paper_id = old.paper_id)",
    ),
    // These rows are only ever added or deleted, and an update would get around the rules for that.
    db_rules.on_update("authorship_is_never_updated", "authorship", "false"),
    db_rules.on_update("confirmation_is_never_updated", "confirmation", "false"),
    db_rules.on_insert(
      "submitted_authors_have_confirmed",
      "submission",
      """
        not exists (
          select 1 from jsonb_array_elements(new.authors) as credited (entry)
          where (credited.entry ->> 'person_id')::bigint not in (
            select person.current_id
            from confirmation join person on person.id = confirmation.person_id
            where confirmation.paper_id = new.paper_id))
        """,
    ),
    db_rules.on_insert(
      "submitted_authors_are_the_drafts",
      "submission",
      """
        jsonb_path_query_array(new.authors, '$[*].person_id') = (
          select jsonb_agg(listed.current_id order by listed.earliest)
          from (
            select person.current_id, min(authorship.position) as earliest
            from authorship join person on person.id = authorship.person_id
            where authorship.paper_id = new.paper_id group by person.current_id) listed)
        """,
    ),
    db_rules.on_update(
      "new_title_is_unconfirmed",
      "paper",
      """
        new.title = old.title
          or not exists (select 1 from confirmation where confirmation.paper_id = new.id)
        """,
    ),
    db.step("add_sort_name", "alter table person add column sort_as text not null default ''"),
    // An alphabetical author's `position` only tells their row from the others.
    db.step(
      "add_alphabetical_authors",
      "alter table authorship add column is_alphabetical boolean not null default false",
    ),
    db.step("add_alphabetical_from", "alter table submission add column alphabetical_from integer"),
    db_rules.on_update(
      "alphabetical_from_is_fixed",
      "submission",
      "new.alphabetical_from is not distinct from old.alphabetical_from",
    ),
    db_rules.on_insert(
      "alphabetical_from_is_the_drafts",
      "submission",
      """
        new.alphabetical_from is not distinct from (
          select case when bool_or(listed.is_alphabetical)
            then 1 + count(*) filter (where not listed.is_alphabetical) end
          from (
            select bool_and(authorship.is_alphabetical) as is_alphabetical
            from authorship join person on person.id = authorship.person_id
            where authorship.paper_id = new.paper_id group by person.current_id) listed)
        """,
    ),
    // The database doesn't know the alphabet, so both sides list the alphabetical authors by id.
    db_rules.on_insert(
      "submitted_authors_are_the_drafts_groups",
      "submission",
      """
        (select jsonb_agg(credited.entry -> 'person_id'
          order by least(credited.place, new.alphabetical_from), credited.entry -> 'person_id')
        from jsonb_array_elements(new.authors) with ordinality as credited (entry, place)) = (
          select jsonb_agg(listed.current_id order by listed.earliest nulls last, listed.current_id)
          from (
            select person.current_id,
              min(authorship.position) filter (where not authorship.is_alphabetical) as earliest
            from authorship join person on person.id = authorship.person_id
            where authorship.paper_id = new.paper_id group by person.current_id) listed)
        """,
    ),
    db_rules.drop("submitted_authors_are_the_drafts"),
    // The default is for the papers that earlier releases submitted, whose text mustn't change.
    db.step(
      "add_mark_style",
      "alter table submission add column mark_style text not null default 'as_listed'",
    ),
    db_rules.on_update("mark_style_is_fixed", "submission", "new.mark_style = old.mark_style"),
  ]
}
