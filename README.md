# Mission paper author lists

A paper from a satellite mission can have eighty authors, each with several institutions and grants. This HTTP service keeps those details in Postgres, and writes each paper's *credits* from them: its author list, its numbered affiliations and its funding statement.

Members of the team keep their own names, affiliations and grants up to date. The member who starts a paper is its *lead*, and chooses who goes first, while the rest follow by alphabet. An administrator adds the members, and merges any person or institution that was entered twice.

A paper is a *draft* until its lead submits it, and a draft's credits follow every edit and merge. Each author has to confirm it first, and has to confirm again if the lead changes its title, takes away their place or places someone new ahead of them. Once it's submitted, its credits stay as they are, except that an author may correct their own name.

## Taking a paper from draft to submission

You need `stet`, `openssl` and `curl` 7.82 or later, and Postgres 14 or later has to be installed. Run all of this in one shell, from the top of a fresh checkout.

First start the server. If DATABASE_URL isn't set, `stet run` also starts a database for it. The first build may take a minute or two, and any errors go to server.log.

    export ADMIN_TOKEN=$(openssl rand -hex 16)
    stet run > server.log 2>&1 &
    SERVER=$!
    until curl -s 127.0.0.1:8080/healthz || ! kill -0 $SERVER; do sleep 1; done
    api() { curl -s -H "Authorization: Bearer $1" -X "$2" "127.0.0.1:8080$3" --json "$4"; echo; }

The administrator adds Jane and John, who get the ids 1 and 2, and gives each a token. By mistake, John is also added as "J. Smyth", with the id 3.

    api $ADMIN_TOKEN POST /people '{"given": "Jane", "family": "Smith"}'
    api $ADMIN_TOKEN POST /people '{"given": "John", "family": "Smith"}'
    api $ADMIN_TOKEN POST /people '{"given": "J.", "family": "Smyth"}'
    JANE=$(api $ADMIN_TOKEN POST /people/1/token | cut -d '"' -f 4)
    JOHN=$(api $ADMIN_TOKEN POST /people/2/token | cut -d '"' -f 4)

Jane fills in her profile, starts a paper with J. Smyth as its first author, and confirms it. Then the administrator merges the duplicate.

    api $JANE POST /institutions '{"name": "GFZ", "address": "Potsdam"}'
    api $JANE PUT /people/1/affiliations '{"institution_ids": [1]}'
    api $JANE PUT /people/1/grants '{"grants": [{"funder_id": 1, "award": "G-17"}]}'
    api $JANE POST /papers '{"title": "Ice loss from orbit"}'
    api $JANE PUT /papers/1/authors '{"person_ids": [3, 1]}'
    api $JANE PUT /papers/1/confirmation
    api $ADMIN_TOKEN POST /people/3/merge '{"into": 2}'
    api $JANE GET /papers/1

The last reply has the paper's `title`, `lead_id` and `status`, its `credits` as data, and the two fields below. John has taken his duplicate's place, and both names are spelled out, since "J. Smith" could now be either of them.

```json
"text": {
  "authors": "John Smith and Jane Smith [1]",
  "affiliations": ["[1] GFZ, Potsdam"],
  "funding": "This work was supported by GFZ (G-17 to Jane Smith)."
},
"missing_confirmations": [{"id": 2, "name": {"given": "John", "family": "Smith"}}]
```

John confirms, and Jane submits the paper. It then has the same `text`, its `status` is "submitted", and no confirmation is missing.

    api $JOHN PUT /papers/1/confirmation
    api $JANE POST /papers/1/submission
    api $JANE GET /papers/1

Stop the server and its database with `kill $SERVER`. The top of server.log names the folder that has the data. Remove that before you run the example again, since it counts on the ids starting from 1.

## What's proved and what's only tested

`stet prove --thorough` checks the proofs, which hold for every input. `stet test --thorough --scripts` runs the tests, which only try some.

### Proved

These are proved of the `credits` and the other data in a reply.

- **Affiliations.** A draft's affiliations are numbered from one in order of first appearance, with no gaps, repeats or unused entries. An author's `marks` point to exactly their institutions, once each and in their order.
- **Runs of marks.** An author's marks are grouped into rising runs, such as 1-3, that hold exactly those marks, and each run is as long as it can be. It's only tested that `text.authors` prints those runs after the right name, and that earlier submissions keep their old style.
- **Merged authors.** Each author is on a draft once, in the earliest of their places if they have any, and nobody else is lost or reordered. Joining two merged profiles is only tested.
- **Order.** The authors whom the lead placed come first on a draft, in the lead's order. Everyone else follows once each in sorted order, with no ties. `alphabetical_from` is where they begin, and is left out just when there are none. It's only tested that the sorted order is the alphabet described under "Author order".
- **Initials.** A draft spells a name out just when its short form matches a co-author's name, so two entries match only if the full names do. A funding credit uses the first of "J.S.", "J. Smith" and "Jane Smith" that matches no co-author, or else adds the author's position. Making those three forms and deciding which spellings match are only tested. So it isn't proved that a reader can tell two authors apart, as with twin letters that aren't listed under "How names are printed".
- **Grants.** Each grant is credited once on a draft. Its `holders` are exactly the authors who hold it, once each and in order.
- **Missing confirmations.** They are exactly the authors who haven't confirmed, once each and in order. A submission goes on to be stored just when none is missing.
- **Confirming again.** A new author list keeps an author's confirmation just when they're on both lists, are still placed if they were, and have nobody new placed ahead of them. So a new list never moves someone down and keeps their confirmation, counting the alphabetical group as one position. Adding or removing alphabetical authors ends nobody else's. Deleting the confirmations that aren't kept is only tested. That a new title ends them all isn't proved either, but it's tested, and the database checks it.
- **Submitting.** Submitting stores the draft's credits, order, `alphabetical_from` and style of marks. A submitted paper shows what was stored, while a draft is rebuilt for each request. Telling whether a paper is submitted is only tested.
- **Correcting a name.** A correction changes only the caller's name. That name is spelled out or numbered just when a shorter form matches another person's, by today's rules or as the paper prints it. So if the caller's merged duplicate is on the paper too, that entry doesn't count. Finding which entries are the caller's is only tested, and so are making and matching the name's forms.

Three limits apply to all of those:
- **Saving and loading are only tested.** The proofs take the author lists, profiles, confirmations and submissions as they were loaded. They don't show that the list a lead sent is the one that's loaded, or that a duplicate is traced to the person or institution that was kept.
- **What `text` says is only tested.** It's proved to be made from the `credits` in the same reply, but not to put the right name, mark or grant in each place.
- **No proof says that a request succeeds,** or rules out a panic.

The compiler also checks that only submitting and correcting write a submission, and that an author list is only written where it's compared with the previous one.

### Checked by the database

The database checks these at each commit, whichever code made the change.

- A new submission has exactly its draft's authors, once each, and they've all confirmed. The placed ones come first, in order, and `alphabetical_from` is where the rest begin. The database doesn't know the alphabet.
- A submission isn't deleted. An update of it can change only one person's name and its printed forms. The database doesn't know who asked.
- A submitted paper's title, lead, author list, confirmations and style of marks don't change.
- A draft whose title changes is left with no confirmations.
- A duplicate has no token, and points straight to the row that was kept.

### Only tested

Everything else is only tested. That includes:
- all of the SQL, the JSON and the wording of `text`;
- who may call each route, that each refuses a token that ended in mid-request, and that nobody else's replies depend on a member's token;
- which names and sort names each route takes, and the limits on lists;
- how a name is abbreviated, such as that it never keeps half of a pair of parentheses; and
- requests that race, or that meet an outage.

The tests compare drafts, submitted papers and their text with a plain model after each of many random changes. They read back the printed marks for every choice among twelve institutions, and compare all the Latin, Greek and Cyrillic capitals. They abbreviate random names that mix scripts, parentheses, quotes and suffixes. They also send generated requests to look for a 500, and run the largest paper through the built server.

## Running it on your own database

`stet build` writes the server to tmp/main. Set DATABASE_URL to an empty database on Postgres 14 or later, and ADMIN_TOKEN to a secret of at least 16 bytes. The server makes its own tables. It listens on 127.0.0.1:8080, unless you set HOST or PORT, and HOSTS lists any other names that it answers to.

The rest of this page gives the routes and the exact rules for names, order and marks. NOTES.md has the other rules.

## Routes

| Route | Who may call it | Body |
|-|-|-|
| `GET /people`, `/people/:id`, `/institutions`, `/papers`, `/papers/:id` | anyone signed in | |
| `POST /people` | administrator | `given`, `family` |
| `POST /people/:id/token` | administrator | |
| `PUT /people/:id/name` | that member, administrator | `given`, `family` |
| `PUT /people/:id/sort-name` | that member, administrator | `sort_as`, empty to clear it |
| `PUT /people/:id/affiliations` | that member, administrator | `institution_ids`, up to 20 |
| `PUT /people/:id/grants` | that member, administrator | `grants`, up to 20 |
| `POST /institutions` | anyone signed in | `name`, optional `address` |
| `PUT /institutions/:id` | administrator | `name`, optional `address` |
| `POST /people/:id/merge`, `/institutions/:id/merge` | administrator | `into`, the id to keep |
| `POST /papers` | any member, who then leads it | `title` |
| `PUT /papers/:id/title` | lead | `title` |
| `PUT /papers/:id/authors` | lead | `person_ids` in order, optional `alphabetical_ids`, up to 500 in all |
| `PUT /papers/:id/lead` | administrator | `person_id` |
| `PUT` or `DELETE /papers/:id/confirmation` | each author | |
| `POST /papers/:id/submission` | lead | |
| `PUT /papers/:id/own-name` | each author of a submitted paper | `given`, `family` |
| `GET /healthz` | anyone | |

A list has up to 100 `items`, and a `next` to pass as `?after=`. `/papers?author=ID` lists someone's papers, and `/papers?awaiting=ID` those that they've yet to confirm. In `credits`, a grant's `holders` are positions in the author list, counted from one. A write may have an `Idempotency-Key` header, which makes it safe to send again.

## Names

Wherever a person's name is sent, it gets 400, with `field` naming the part, if:
- the given or family name has a square bracket or a comma;
- either has the word "and" in small letters, with a space or an end of that part on each side; or
- the family name has no visible letter or digit.

These checks skip invisible characters, take any kind of space for a space, and count wide or styled forms such as "［" as the plain ones (by Unicode's NFKC). An accepted name is stored as sent. A name that's already stored stays, even if it would now be refused.

That's the whole rule, and it can't tell every false name from a true one: "Fry & A. Ghost" passes, as does an "and" with a Cyrillic "а". Nobody approves a name or a correction, and institutions and award numbers are printed as typed.

## How names are printed

An author list has "J. Smith", or "Jane Smith" if that could be a co-author. A funding credit has the first of "J.S.", "J. Smith" and "Jane Smith" that couldn't be, or else adds the author's position, as in "Jane Smith (author 3)". A part that's spelled out is printed as sent, and the author list always spells out the family name. **So to have your own script always listed, put it in your family name,** as in "Wang (王伟)".

Wherever a given or family name is abbreviated:
- What it has in parentheses, or in double quotes around whole words, is left out along with the pair. Wide and curly ones count. So "Wei (伟)" "Wang" is listed as "W. Wang". If no letter or digit would be left, that part is printed as sent.
- A word in a script without capitals is printed as sent, dots included, with a space between it and any word or initial beside it. So "Wei 伟" "Wang" is credited as "W. 伟 W.".
- A suffix stays whole, after a space, as in "J.S. Jr.". It's exactly Jr, Jr., Sr, Sr., II, III or IV, as the last of two or more words left in a family name.

Case, typeface, spaces, punctuation and invisible characters don't tell two printed names apart, so even "Y. Zhou" and "Y. Z. Hou" are spelled out. Nor does the dot on a Turkish i, or a comma below in place of a cedilla, so Ș matches Ş and Ț matches Ţ. Other accents do, and so do the invisible characters U+FFF9 to U+FFFB and U+13430 to U+13442. These letters count as alike, as do their small forms, and **no others do,** however they look:

| Alphabets | Letters, in that order |
|-|-|
| Latin, Greek, Cyrillic | A=Α=А, B=Β=В, E=Ε=Е, H=Η=Н, I=Ɪ=Ι=І=Ӏ, J=Ϳ=Ј, K=Κ=К, M=Μ=Ϻ=М, O=Ο=О, P=Ρ=Р, T=Τ=Т, X=Χ=Х, Y=Υ=У=Ү, Ɵ=Θ=Ѳ=Ө |
| Latin, Greek | F=Ϝ, N=Ν, Z=Ζ, Þ=Ϸ, Ɔ=Ↄ=Ͻ, Ʃ=Σ, Ʌ=Λ, Ⱶ=Ͱ, Ꜿ=Ͽ |
| Latin, Cyrillic | C=С, G=Ԍ, Q=Ԛ, S=Ѕ, V=Ѵ, W=Ԝ, Æ=Ӕ, Ƃ=Б, Ƅ=Ь, Ə=Ә, Ɛ=Ꜫ=Ԑ, Ɩ=Ꙇ, Ƨ=Ꙅ, Ʒ=Ӡ, Ƕ=Ԋ, Ⱨ=Ң, Ⱪ=Қ, Ꜧ=Ӈ, Ꝁ=Ҟ, Ꝏ=Ꚙ, Ɥ=Ч, Ꞓ=Є, Ɜ=З, Ç=Ҫ |
| Greek, Cyrillic | Ͷ=И, Γ=Г, Π=П, Φ=Ф, Ψ=Ѱ |
| Latin | Ð=Đ=Ɖ |

The Greek Ϲ (U+03F9) is a form of Σ, so it matches that and not C.

A submitted paper keeps each name as it was printed then, even if these rules would print it differently. An author who sends a correction, even of the same name, has only their own name printed by these rules.

## Author order

A draft lists its *placed* authors, `person_ids`, as the lead gave them, and then the *alphabetical* ones, `alphabetical_ids`. Either list may be empty, though `person_ids` has to be sent, and someone in both is placed. `GET /papers/:id` gives `alphabetical_from`, the first alphabetical author's position, counted from one, or leaves it out if there's none. A draft re-sorts itself after every edit and merge, and submitting fixes the order and `alphabetical_from`.

Alphabetical authors go by family name, then given name, then the lower current id:
- Only visible letters and digits are compared, in their plain forms (Unicode's NFKD), in small letters and without accents.
- ø, ł, đ, ı, ß, æ and œ count as o, l, d, i, ss, ae and oe.
- What's left goes by code point, and a name that begins another goes first.

That's no language's own alphabet. "Østby" is under O, "Müller" isn't "Mueller", "van Dijk" is under V, and other scripts come after Z. U+02BC and the ʻokina count as letters, so "OʼNeil" typed with one goes after "Owen". A sort name such as "ONeil" mends that.

So a member may set a sort name, such as "Dijk", which replaces their family name in sorting and is never printed. It has to pass the rule for a family name. `GET /people/:id` shows it as `sort_as`, empty if there's none, and any change to the profile's family name clears it. Nobody approves a sort name, so a member can move to the front of the alphabetical group, and that ends no confirmation.

## Affiliation marks

`text.authors` prints each author's marks from lowest to highest, with a hyphen for a run of three or more, as in "B. Zhang [1-3,5,6,9-12]". Each run is as long as it can be, and an author with no affiliation has no brackets. In `credits`, `marks` has every number in the author's own order, so the first is their main institution.

A submitted paper's text doesn't change. So one that was submitted before this style came in still prints every mark in the author's own order, as in "[13,6,15]", even after a name correction. A build from before then prints every paper that way, so stop any such copies before you start this one.
