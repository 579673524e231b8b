// Requests that are sent at once have to end as they would if they had come one at a time.
import keys
import tasks
import server/scenarios
import ./scenes {
  add_institution, add_member, admin, byline, confirmed_paper, merge, start_paper, unconfirmed,
  with_server,
}

with scenarios
with Keys, keys.KeyChecks = scenes.test_keys()

fn at_once(request: concurrent fn(Size) -> Int, count: Size = 2) -> List<Int> {
  simulate(only: [], () => tasks.map_index(count, at => request(at)))
}

test "a grant that's given to a duplicate during its merge isn't lost" {
  with_server(() => {
    (ann, twin, nasa) = (add_member("Ann", "Lee"), add_member("Ann", "Li"), add_institution("NASA"))
    statuses = at_once(at => {
      if at == 0 { return merge("people", twin.id, ann.id).status() }
      admin().put("/people/{twin.id}/grants", scenes.grants_json([(nasa, "N1")])).status()
    })

    expect statuses == [204, 204] and ann.profile().grants.map(grant => grant.award) == ["N1"]
  })
}

test "a paper that's submitted during a merge has all of the merge, or none of it" {
  with_server(() => {
    (ann, twin) = (add_member("Ann", "Lee"), add_member("Ann", "Li"))
    twin.set_affiliations([add_institution("JPL")])
    paper = confirmed_paper([ann, twin])
    statuses = at_once(at => {
      if at == 0 { merge("people", twin.id, ann.id).status() } else { ann.submit(paper) }
    })

    expect statuses == [204, 204]
    expect byline(paper) is "A. Lee [1]" | "A. Lee and A. Li [1]"
  })
}

test "a confirmation that races its author's removal doesn't count once they're put back" {
  with_server(() => {
    (ann, bo) = (add_member("Ann", "Lee"), add_member("Bo", "Kim"))
    (paper, alone) = (start_paper([ann, bo]), scenes.authors_json([ann.id]))
    statuses = at_once(at => {
      if at == 0 { ann.client.put("{paper}/authors", alone).status() } else { bo.confirm(paper) }
    })

    expect statuses is [204, 204 | 403]
    ann.set_authors(paper, [ann, bo])
    expect unconfirmed(paper) == [ann.id, bo.id]
  })
}

test "a new title that races a submission either stops it or is refused" {
  with_server(() => {
    ann = add_member("Ann", "Lee")
    paper = confirmed_paper([ann, add_member("Bo", "Kim")])
    statuses = at_once(at => if at == 0 { ann.submit(paper) } else { ann.set_title(paper, "Ice") })
    expect statuses.sorted() == [204, 409]
  })
}

test "a new order that races a submission either stops it or is refused" {
  with_server(() => {
    (ann, bo) = (add_member("Ann", "Lee"), add_member("Bo", "Kim"))
    (paper, swapped) = (confirmed_paper([ann, bo]), scenes.authors_json([bo.id, ann.id]))
    statuses = at_once(at => {
      if at == 0 { ann.submit(paper) } else { ann.client.put("{paper}/authors", swapped).status() }
    })

    expect statuses.sorted() == [204, 409]
  })
}

test "taking away a place during a submission either stops it or is refused" {
  with_server(() => {
    (ann, bo) = (add_member("Ann", "Lee"), add_member("Bo", "Kim"))
    (paper, groups) = (confirmed_paper([ann, bo]), scenes.groups_json([ann.id], [bo.id]))
    statuses = at_once(at => {
      if at == 0 { ann.submit(paper) } else { ann.client.put("{paper}/authors", groups).status() }
    })

    expect statuses.sorted() == [204, 409]
  })
}

test "a submission that races a merge has its order and its groups from the same moment" {
  with_server(() => {
    (ann, twin) = (add_member("Ann", "Lee"), add_member("Ann", "Li"))
    (bo, paper) = (add_member("Bo", "Kim"), start_paper([ann]))
    ann.set_groups(paper, [twin, ann], [bo])
    scenes.confirm_all(paper, [ann, twin, bo])
    statuses = at_once(at => {
      if at == 0 { merge("people", twin.id, ann.id).status() } else { ann.submit(paper) }
    })

    expect statuses == [204, 204]
    shown = "{byline(paper)}, from {admin().get(paper).int_at("alphabetical_from")}"
    expect shown is "A. Lee and B. Kim, from 2" | "A. Li, A. Lee and B. Kim, from 3"
  })
}

test "a withdrawal that races a submission either stops it or is refused" {
  with_server(() => {
    (ann, bo) = (add_member("Ann", "Lee"), add_member("Bo", "Kim"))
    paper = confirmed_paper([ann, bo])
    statuses = at_once(at => if at == 0 { ann.submit(paper) } else { bo.withdraw(paper) })
    expect statuses.sorted() == [204, 409]
  })
}

test "an author who is added during a submission isn't submitted unconfirmed" {
  with_server(() => {
    (ann, bo) = (add_member("Ann", "Lee"), add_member("Bo", "Kim"))
    (paper, both) = (confirmed_paper([ann]), scenes.authors_json([ann.id, bo.id]))
    statuses = at_once(at => {
      if at == 0 { ann.submit(paper) } else { ann.client.put("{paper}/authors", both).status() }
    })

    expect statuses.sorted() == [204, 409]
  })
}

test "corrections that are made at once are all kept" {
  with_server(() => {
    authors = ["A", "B", "C"].map(given => add_member(given, "Old"))
    paper = scenes.submitted_paper(authors)
    statuses = at_once(at => authors[at].correct(paper, "", "New{at}").status(), count: 3)
    expect statuses == [204, 204, 204] and byline(paper) == "New0, New1 and New2"
  })
}

test "when two rows are merged into each other at once, one is kept" {
  kind = each("people", "institutions")
  with_server(() => {
    for name in ["A", "B"] { _ = (add_member("", name), add_institution(name)) }
    statuses = at_once(at => merge(kind, 1 + at, 2 - at).status())
    expect statuses.sorted() == [204, 409]
    expect admin().get("/{kind}").int_at("items.size") == 1
  })
}
