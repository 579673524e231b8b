// What callers and the log see when the database or the server fails.
import keys
import server/scenarios { becomes_true, checkpoint, set_peer }
import ./scenes { add_institution, add_member, admin, byline, merge, start_paper, with_server }

with scenarios
with Keys, keys.KeyChecks = scenes.test_keys()

test "a new name is refused while the database is away, stays out of the log, and can be sent again" {
  with_server(() => {
    ann = add_member("Ann", "Lee")
    (paper, since) = (start_paper([ann]), checkpoint())
    set_peer("sql", each(:down, :stall))
    expect ann.client.put("/people/{ann.id}/name", scenes.name_json("Ann", "Zorn")).status() == 503
    expect ann.client.get(paper).status() == 503

    set_peer("sql", :ok)
    expect becomes_true(1m, () => ann.client.get(paper).status() == 200)
    expect byline(paper) == "A. Lee"
    ann.rename("Ann", "Zorn")
    expect byline(paper) == "A. Zorn" and not since.was_logged("Zorn")
  })
}

test "a merge is done wholly or not at all, whatever fails" {
  set_time_limit(120s)
  with_server(() => {
    (ann, twin) = (add_member("Ann", "Lee"), add_member("Ann", "Li"))
    twin.set_affiliations([add_institution("JPL")])
    paper = start_paper([ann, twin])
    reply = simulate(() => merge("people", twin.id, ann.id))

    expect becomes_true(5m, () => admin().get(paper).end is :status(200))
    shown = byline(paper)
    expect shown == "A. Lee [1]"
      or (shown == "A. Lee and A. Li [1]" and reply.end is not :status(204))
  })
}
