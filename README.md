# Mission paper author lists

An HTTP service on Postgres that keeps the credits of a science team's papers. Members maintain their names, affiliations and grants, and confirm each paper. Lead authors choose the order, and an administrator merges duplicates. A draft's credits follow every edit and merge. A submitted paper keeps its own.

## Running it

Build it with `stet build`, and set DATABASE_URL to an empty database on Postgres 14 or later. It listens on 127.0.0.1:8080, unless you set HOST or PORT. HOSTS lists any other names that it answers to.

    export ADMIN_TOKEN=$(openssl rand -hex 16)
    tmp/main &

Once it's ready:

    api() { curl -s -H "Authorization: Bearer $1" -X $2 127.0.0.1:8080$3 ${4:+--json "$4"}; }
    api $ADMIN_TOKEN POST /people '{"given": "Jane", "family": "Smith"}'
    api $ADMIN_TOKEN POST /people '{"given": "John", "family": "Smith"}'
    api $ADMIN_TOKEN POST /people '{"given": "J.", "family": "Smyth"}'
    JANE=$(api $ADMIN_TOKEN POST /people/1/token | cut -d '"' -f 4)

    api $JANE POST /institutions '{"name": "GFZ", "address": "Potsdam"}'
    api $JANE PUT /people/1/affiliations '{"institution_ids": [1]}'
    api $JANE PUT /people/1/grants '{"grants": [{"funder_id": 1, "award": "G-17"}]}'
    api $JANE POST /papers '{"title": "Ice loss from orbit"}'
    api $JANE PUT /papers/1/authors '{"person_ids": [3, 1]}'
    api $JANE PUT /papers/1/confirmation

    api $ADMIN_TOKEN POST /people/3/merge '{"into": 2}'
    api $JANE GET /papers/1

The last reply has the paper's `title`, `lead_id` and `status`, its `credits` as data, and this:

    "text": {
      "authors": "John Smith and Jane Smith [1]",
      "affiliations": ["[1] GFZ, Potsdam"],
      "funding": "This work was supported by GFZ (G-17 to Jane Smith)."
    },
    "missing_confirmations": [{"id": 2, "name": {"given": "John", "family": "Smith"}}]

## Routes

| Route | Who may call it | Body |
|-|-|-|
| `GET /people`, `/people/:id`, `/institutions`, `/papers`, `/papers/:id` | anyone signed in | |
| `POST /people` | administrator | `given`, `family` |
| `POST /people/:id/token` | administrator | |
| `PUT /people/:id/name` | that member, administrator | `given`, `family` |
| `PUT /people/:id/affiliations` | that member, administrator | `institution_ids`, up to 20 |
| `PUT /people/:id/grants` | that member, administrator | `grants`, up to 20 |
| `POST /institutions` | anyone signed in | `name`, optional `address` |
| `PUT /institutions/:id` | administrator | `name`, optional `address` |
| `POST /people/:id/merge`, `/institutions/:id/merge` | administrator | `into`, the id to keep |
| `POST /papers` | any member, who then leads it | `title` |
| `PUT /papers/:id/title` | lead | `title` |
| `PUT /papers/:id/authors` | lead | `person_ids` in order, up to 500 |
| `PUT /papers/:id/lead` | administrator | `person_id` |
| `PUT` or `DELETE /papers/:id/confirmation` | each author | |
| `POST /papers/:id/submission` | lead | |
| `PUT /papers/:id/own-name` | each author of a submitted paper | `given`, `family` |
| `GET /healthz` | anyone | |

A list has up to 100 `items`, and a `next` to pass as `?after=`. `/papers?author=ID` lists someone's papers, and `/papers?awaiting=ID` those that they've yet to confirm. In `credits`, a grant's `holders` are positions in the author list, counted from one. A write may have an `Idempotency-Key` header, which makes it safe to send again.

## What's checked

**Proved,** of the code that works on what was read from the database:
- Affiliations are numbered from one in order of first appearance, with no gaps, repeats or unused entries, and each author's marks point to exactly their institutions.
- A profile that's listed twice, as a merged person's is, appears once, in its earlier position. Nobody else is lost or reordered.
- A draft spells a name out just when its short form fits a co-author, so two entries look alike only if the full names do. A funding credit's name for an author fits only them, or else has their position. Making a name's initials, and deciding which spellings look alike, are only tested.
- Each of the authors' grants is credited once, to all who hold it and to nobody else.
- The missing confirmations are exactly those of the authors who haven't confirmed, and submitting stores no credits that have such an author.
- A name correction changes only the names in the entries under the caller's ids. How the new name is abbreviated is only tested.

**Only tested:** all of the SQL, which includes following merges, finding a caller's ids and confirmations, and showing a submitted paper's stored credits; who may call each route; requests that race; and the wording of `text`. The tests compare drafts with a plain model, and run the largest paper through the built server.

**Checked by the database on each write:** a submission isn't deleted, its affiliation list and grants don't change, and a duplicate has no token and points straight to the row that was kept.
