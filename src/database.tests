// Tries the database's own rules, and reading its rows, with statements that no route would send.
import json
import keys
import sql
import server/scenarios
import ./plain_sql { expect_refused, send }
import ./scenes {
  add_institution, add_member, admin, confirmed_paper, submitted_paper, with_server,
}

with scenarios
with Keys, keys.KeyChecks = scenes.test_keys()

// People 1 and 2 have confirmed papers 1 and 2, of which only the first has been submitted. Person
// 3 is on neither.
fn with_two_papers(scene: fn()) {
  with_server(() => {
    (ann, bo, _) = (add_member("Ann", "Lee"), add_member("Bo", "Kim"), add_member("Cy", "Fry"))
    ann.set_affiliations([add_institution("JPL"), add_institution("GFZ")])
    _ = (submitted_paper([ann, bo]), confirmed_paper([ann, bo]))
    scene()
  })
}

fn set_in_authors(path: Str, value: Str) -> sql.Statement {
  "update submission set credits = jsonb_set(credits, string_to_array('authors.' || {path}, '.'), {value}::text::jsonb)"
}

test "a submission can't be deleted, or changed outside its authors" {
  with_server(() => {
    paper = submitted_paper([add_member("Ann", "Lee")])
    before = admin().get(paper).body
    expect send("update submission set credits = credits") == 1
    expect_refused("submission_stays", "delete from submission")
    expect_refused(
      "only_authors_are_corrected",
      "update submission set credits = credits - 'funding'",
    )
    expect admin().get(paper).body == before
  })
}

test "only one person's name can change in a submission's authors" {
  with_two_papers(() => {
    rule = "one_persons_name_is_corrected"
    expect_refused(rule, set_in_authors("0.marks", "[2,1]"))
    expect_refused(rule, set_in_authors("1.person_id", "3"))
    expect_refused(rule, set_in_authors("2", `{"person_id":3}`))
    expect_refused(rule, "update submission set credits = credits #- array['authors', '1']")
    expect_refused(rule, "update submission set credits = credits - 'authors'")
    expect_refused(rule, """
      update submission set credits = jsonb_set(credits, array['authors'],
        jsonb_build_array(credits -> 'authors' -> 1, credits -> 'authors' -> 0))
      """)
    expect_refused(
      rule,
      "update submission set credits = regexp_replace(credits::text, 'Lee|Kim', 'Roy', 'g')::jsonb",
    )

    expect send("update submission set credits = replace(credits::text, 'Kim', 'Gim')::jsonb") == 1
    expect scenes.byline("/papers/1") == "A. Lee [1,2] and B. Gim"
  })
}

test "a submission can't be backdated, or moved to another paper" {
  with_two_papers(() => {
    rule = "submission_keeps_its_paper_and_time"
    expect_refused(rule, "update submission set submitted_at = submitted_at - interval '1 day'")
    expect_refused(rule, "update submission set paper_id = 2")
  })
}

test "a submitted paper's title, lead, authors and confirmations are fixed, and a draft's aren't" {
  with_two_papers(() => {
    for (rule, statement) in edits_of(1) { expect_refused(rule, statement) }
    for (_, statement) in edits_of(2) { expect send(statement) == 1 }
    expect_refused("submitted_paper_is_fixed", "update paper set title = 'Ice' where id = 1")

    expect_refused(
      "authorship_is_never_updated",
      "update authorship set position = -position where paper_id = 1",
    )
    expect_refused(
      "confirmation_is_never_updated",
      "update confirmation set paper_id = 1 where person_id = 3",
    )
  })
}

// Each has the rule that refuses it once the paper is submitted.
fn edits_of(paper: Int) -> List<(Text, sql.Statement)> {
  [
    ("submitted_paper_is_fixed", "update paper set lead_id = 2 where id = {paper}"),
    ("submitted_paper_gains_no_author", "insert into authorship values ({paper}, 2, 3)"),
    (
      "submitted_paper_loses_no_author",
      "delete from authorship where paper_id = {paper} and person_id = 1",
    ),
    ("submitted_paper_gains_no_confirmation", "insert into confirmation values ({paper}, 3)"),
    (
      "submitted_paper_loses_no_confirmation",
      "delete from confirmation where paper_id = {paper} and person_id = 1",
    ),
  ]
}

test "a draft's title changes only once it has no confirmations" {
  with_two_papers(() => {
    for id in [1, 2] {
      expect_refused("new_title_is_unconfirmed", "update paper set title = 'Ice' where id = 2")
      expect send("delete from confirmation where paper_id = 2 and person_id = {id}") == 1
    }

    expect send("update paper set title = 'Ice' where id = 2") == 1
  })
}

const submit_second: Sql =
  "insert into submission (paper_id, credits) select 2, credits from submission"

test "a submission needs every author's confirmation" {
  with_two_papers(() => {
    expect send("delete from confirmation where paper_id = 2 and person_id = 2") == 1
    expect_refused("submitted_authors_have_confirmed", "{submit_second}")
    expect send("insert into confirmation values (2, 2)") == 1
    expect send("{submit_second}") == 1
  })
}

test "a submission needs exactly its draft's authors, in their order" {
  with_two_papers(() => {
    expect send("insert into confirmation values (2, 3)") == 1
    others: List<List<Int>> = [[], [1], [2, 1], [1, 2, 3]]
    for listed in others {
      _ = send("delete from authorship where paper_id = 2")
      for at, id in listed { _ = send("insert into authorship values (2, {at}, {id})") }
      expect_refused("submitted_authors_are_the_drafts_groups", "{submit_second}")
    }
  })
}

data Entry is json.Json { person_id: Int }

fn submit_as(ids: [Int], alphabetical_from: Int?) -> sql.Statement {
  credits = json.object().put("authors", ids.map(person_id => Entry { person_id })).finish()
  """
    insert into submission (paper_id, credits, alphabetical_from)
    values (1, {credits}::text::jsonb, {alphabetical_from})
    """
}

test "a submission needs its placed authors in their order, and then each of the others once" {
  with_server(() => {
    _ = confirmed_paper(List.filled_by(7, at => add_member("", "N{at}")))
    _ = send("delete from authorship")
    for at, id in [6, 1, 2, 3, 4, 7] {
      _ = send("insert into authorship values (1, {at}, {id}, {at >= 2})")
    }

    // That leaves 3 and 1 placed, and 2 and 4 alphabetical.
    for (duplicate, kept) in [(6, 3), (7, 4)] {
      expect scenes.merge("people", duplicate, kept).status() == 204
    }

    others: List<List<Int>> = [
      [],
      [3, 1, 4],
      [3, 1, 4, 5],
      [3, 1, 4, 2, 5],
      [3, 1, 4, 4],
      [3, 1, 4, 2, 2],
      [3, 1, 4, 2, 3],
      [1, 3, 4, 2],
      [3, 4, 1, 2],
      [4, 2, 3, 1],
    ]
    for ids in others {
      expect_refused("submitted_authors_are_the_drafts_groups", submit_as(ids, 3))
    }

    wrong_starts: List<Int?> = [none, 2, 4]
    for from in wrong_starts {
      expect_refused("alphabetical_from_is_the_drafts", submit_as([3, 1, 2, 4], from))
    }

    expect send(submit_as([3, 1, 4, 2], 3)) == 1
    for from in wrong_starts {
      expect_refused(
        "alphabetical_from_is_fixed",
        "update submission set alphabetical_from = {from}",
      )
    }
  })
}

test "merges can't form a chain, and a duplicate can't have a token" {
  with_server(() => {
    for name in ["A", "B", "C"] { _ = (add_member("", name), add_institution(name)) }
    for kind in ["people", "institutions"] { expect scenes.merge(kind, 1, 2).status() == 204 }

    expect_refused(
      "institution_merges_are_flat",
      "update institution set merged_into = 3 where id = 2",
    )
    expect_refused("duplicate_has_no_token", "update person set merged_into = 3 where id < 3")
    expect send("update person set token_hash = null") == 3
    expect_refused("person_merges_are_flat", "update person set merged_into = 3 where id = 2")
    expect send("update person set merged_into = 3 where id < 3") == 2
  })
}

// Postgres reuses the space of deleted rows, so they needn't lie in the order they were written.
test "authors follow their positions, wherever their rows are stored" {
  with_two_papers(() => {
    _ = send("delete from authorship where paper_id = 2")
    expect send("insert into authorship values (2, 2, 2), (2, 0, 3), (2, 1, 1)") == 3
    _ = send("analyze authorship")  // so that the small table is read without its index
    expect scenes.byline("/papers/2") == "C. Fry, A. Lee [1,2] and B. Kim"
  })
}
