// The tables.
import server/db
import server/idempotency_sql

pub type Migrations {}

// At startup the server runs any of these that it hasn't run before. To change a table, add a step
// at the end, and never edit one that has run.
pub Migrations is db.Schema {
  steps = [
    // Another app has another id, so neither starts on the other's database. Only change it if you
    // copy this project to begin a new app.
    db.app_id("466fc5f492fa563c"),
    idempotency_sql.create_table,
    db.step(
      "create_person",
      """
        create table person (
          id bigserial primary key,
          given text not null,
          family text not null)
        """,
    ),
    db.step("add_token", "alter table person add column token_hash bytea unique"),
    db.step(
      "create_institution",
      """
        create table institution (
          id bigserial primary key,
          name text not null,
          address text not null)
        """,
    ),
    db.step(
      "create_profile_lists",
      """
        create table affiliation (
          person_id bigint not null references person,
          position integer not null,
          institution_id bigint not null references institution,
          primary key (person_id, position));
        create table held_grant (
          person_id bigint not null references person,
          position integer not null,
          funder_id bigint not null references institution,
          award text not null,
          primary key (person_id, position))
        """,
    ),
  ]
}
