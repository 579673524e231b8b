import keys
import tasks
import server/scenarios
import ./scenes {
  add_member, admin, confirm_all, confirmed_paper, four_members, merge, start_paper, unconfirmed,
  with_server,
}

with scenarios
with Keys, keys.KeyChecks = scenes.test_keys()

test "authors confirm and withdraw only for themselves, one paper at a time" {
  with_server(() => {
    (ann, bo, cy) = (add_member("Ann", "Lee"), add_member("Bo", "Kim"), add_member("Cy", "Fry"))
    (paper, other) = (start_paper([bo, ann]), start_paper([ann, bo]))
    expect cy.confirm(paper) == 403 and admin().put("{paper}/confirmation", "").status() == 403
    expect unconfirmed(paper) == [bo.id, ann.id]

    authors = [ann, bo, ann]
    expect tasks.map_index(3, at => authors[at].confirm(paper)) == [204, 204, 204]
    expect unconfirmed(paper) == [] and unconfirmed(other) == [ann.id, bo.id]

    expect ann.confirm(other) == 204 and ann.withdraw(paper) == 204
    expect unconfirmed(paper) == [ann.id] and unconfirmed(other) == [bo.id]
  })
}

test "a confirmation outlasts moving up, but not being taken off the list" {
  with_server(() => {
    (ann, bo) = (add_member("Ann", "Lee"), add_member("Bo", "Kim"))
    (paper, other) = (start_paper([ann, bo]), start_paper([bo]))
    expect bo.confirm(paper) == 204 and bo.confirm(other) == 204
    ann.set_authors(paper, [bo, ann])
    expect unconfirmed(paper) == [ann.id]

    ann.set_authors(paper, [ann])
    ann.set_authors(paper, [ann, bo])
    expect unconfirmed(paper) == [ann.id, bo.id] and unconfirmed(other) == []
  })
}

test "a duplicate's confirmation counts for the merged person, who can withdraw it" {
  with_server(() => {
    (ann, twin) = (add_member("Ann", "Lee"), add_member("A.", "Li"))
    paper = start_paper([ann, twin])
    expect twin.confirm(paper) == 204
    expect merge("people", twin.id, ann.id).status() == 204
    ann.set_authors(paper, [ann])
    expect unconfirmed(paper) == []
    expect ann.withdraw(paper) == 204 and unconfirmed(paper) == [ann.id]
  })
}

test "members find their papers, and those that wait for them" {
  with_server(() => {
    (ann, twin, bo) = (add_member("Ann", "Lee"), add_member("A.", "Li"), add_member("Bo", "Kim"))
    (confirmed, waiting, _) = (start_paper([ann, twin]), start_paper([bo, twin]), start_paper([bo]))
    expect twin.confirm(confirmed) == 204 and bo.confirm(waiting) == 204
    expect merge("people", twin.id, ann.id).status() == 204

    for id in [ann.id, twin.id] {
      expect ann.client.get("/papers?author={id}").int_at("items.size") == 2
      found = ann.client.get("/papers?awaiting={id}")
      expect found.int_at("items.size") == 1 and "/papers/{found.int_at("items.0.id")}" == waiting
    }
  })
}

test "a new title ends every confirmation of that draft, and undoing it brings none back" {
  with_server(() => {
    (ann, bo) = (add_member("Ann", "Lee"), add_member("Bo", "Kim"))
    (paper, other) = (start_paper([ann, bo]), confirmed_paper([ann, bo]))
    expect ann.set_title(paper, "Ice loss") == 204
    confirm_all(paper, [ann, bo])
    expect ann.set_title(paper, "Ice loss") == 204 and ann.set_title(paper, "") == 400
    expect bo.set_title(paper, "Mine") == 403 and unconfirmed(paper) == []

    for title in ["Ice Loss", "Ice loss"] {
      expect ann.set_title(paper, title) == 204
      expect unconfirmed(paper) == [ann.id, bo.id] and unconfirmed(other) == []
      refusal = ann.client.post("{paper}/submission", "")
      expect refusal.status() == 409 and refusal.text_at("code") == "unconfirmed"
      expect bo.client.get("/papers?awaiting={bo.id}").text_at("items.0.title") == title
    }

    confirm_all(paper, [ann, bo])
    expect ann.submit(paper) == 204
  })
}

test "a confirmation's old idempotency key doesn't confirm a new title" {
  with_server(() => {
    ann = add_member("Ann", "Lee")
    (paper, client) = (start_paper([ann]), ann.client.with_header("idempotency-key", "k"))
    expect client.put("{paper}/confirmation", "").status() == 204
    expect ann.set_title(paper, "Gravity\u{200b}") == 204
    expect client.put("{paper}/confirmation", "").status() == 204
    expect unconfirmed(paper) == [ann.id]
  })
}

test "a new author list ends the confirmations of those it overtakes, even if it's undone" {
  with_server(() => {
    (ann, bo, cy, di) = four_members()
    eve = add_member("Eve", "Baker")
    (paper, other) = (confirmed_paper([ann, bo, cy, di]), confirmed_paper([ann, bo, cy, di]))
    ann.set_authors(paper, [ann, cy, bo, di])
    expect unconfirmed(paper) == [bo.id] and ann.submit(paper) == 409
    expect bo.client.get("/papers?awaiting={bo.id}").int_at("items.size") == 1
    expect bo.confirm(paper) == 204

    ann.set_authors(paper, [ann, cy, eve, bo, di])
    expect unconfirmed(paper) == [eve.id, bo.id, di.id]
    ann.set_authors(paper, [ann, cy, bo, di])
    expect unconfirmed(paper) == [bo.id, di.id] and unconfirmed(other) == []
  })
}

test "a removal or a newcomer behind ends no other confirmation, and the lead's can end too" {
  with_server(() => {
    (ann, bo, cy, di) = four_members()
    eve = add_member("Eve", "Baker")
    paper = confirmed_paper([ann, bo, cy, di])
    expect ann.client.put("{paper}/authors", scenes.authors_json([di.id, bo.id])).status() == 400
    ann.set_authors(paper, [ann, cy, di, eve])
    expect unconfirmed(paper) == [eve.id]
    ann.set_authors(paper, [cy, ann, di, eve])
    expect unconfirmed(paper) == [ann.id, eve.id]
  })
}

test "a new author list is compared with the draft as a merge left it, and a new lead ends nothing" {
  with_server(() => {
    (ann, bo, cy, twin) = four_members()
    paper = confirmed_paper([ann, twin, bo, cy])
    expect merge("people", twin.id, cy.id).status() == 204
    expect scenes.byline(paper) == "A. Young, C. Abel and B. Zhang" and unconfirmed(paper) == []
    for second in [twin, cy] {
      ann.set_authors(paper, [ann, second, bo])
      expect unconfirmed(paper) == []
    }

    ann.set_authors(paper, [ann, bo, cy])
    expect unconfirmed(paper) == [cy.id]

    expect admin().put("{paper}/lead", scenes.lead_json(twin.id)).status() == 204
    expect admin().get(paper).int_at("lead_id") == cy.id and unconfirmed(paper) == [cy.id]
  })
}
