// Compares the server with a plain model, which rewrites every list at each merge.
import json
import keys
import random
import server/scenarios
import ./credits { Credits }
import ./scenes { Colleague, add_institution, add_member, admin, merge, start_paper, with_server }

with scenarios
with Keys, keys.KeyChecks = scenes.test_keys()

data ModelPerson { colleague: Colleague, institutions: List<Int> = [], funders: List<Int> = [] }

data Model {
  people: Map<Int, ModelPerson>,
  institutions: List<Int>,
  lead: Int,
  authors: List<Int>,
  confirmed: List<Int> = [],
}

fn once_each(ids: [Int]) -> List<Int> {
  var kept = List<Int>()
  for id in ids { _ = kept.push_unique(id) }
  kept
}

fn merged(ids: [Int], duplicate: Int, into: Int) -> List<Int> {
  once_each(ids.map(id => if id == duplicate { into } else { id }))
}

fn pick(edit rng: random.Rng, take ids: List<Int>, most: Size) -> List<Int> {
  rng.shuffle(edit ids)
  ids.truncate(most)
  ids
}

fn Model.merge_people(edit self, duplicate: Int, into: Int) {
  expect merge("people", duplicate, into).status() == 204
  gone = @people.swap_remove(duplicate) else panic("the duplicate was picked from these")
  edit kept = @people[into]
  kept.institutions = once_each(kept.institutions + gone.institutions)
  kept.funders = once_each(kept.funders + gone.funders)
  @authors = merged(@authors, duplicate, into)
  @confirmed = merged(@confirmed, duplicate, into)
  if @lead == duplicate { @lead = into }
}

fn Model.merge_institutions(edit self, duplicate: Int, into: Int) {
  expect merge("institutions", duplicate, into).status() == 204
  @institutions = merged(@institutions, duplicate, into)
  for id in @people.keys() {
    edit person = @people[id]
    person.institutions = merged(person.institutions, duplicate, into)
    person.funders = merged(person.funders, duplicate, into)
  }
}

// Makes one change, to both the server and the model.
fn Model.step(edit self, edit rng: random.Rng, paper: Str) {
  id = pick(edit rng, @people.keys(), 1)[0]
  who = copy @people[id].colleague
  match rng.below(12) {
    0 => if pick(edit rng, @people.keys(), 2) is [duplicate, into] {
      @merge_people(duplicate, into)
    }
    1 => if pick(edit rng, @institutions, 2) is [duplicate, into] {
      @merge_institutions(duplicate, into)
    }
    2 | 3 => {
      @authors = once_each(pick(edit rng, @people.keys(), 4) + [@lead])
      @confirmed = @confirmed.filter(each_id => @authors.has(each_id))
      @people[@lead].colleague.set_authors(paper, @authors.map(author => @people[author].colleague))
    }
    4..=6 => {
      @people[id].institutions = pick(edit rng, @institutions, 3)
      who.set_affiliations(@people[id].institutions)
    }
    7 | 8 => {
      @people[id].funders = pick(edit rng, @institutions, 2)
      who.set_grants(@people[id].funders.map(funder => (funder, "A"[..])))
    }
    9 => {
      expect who.withdraw(paper) == if @authors.has(id) { 204 } else { 403 }
      @confirmed.retain(other => other != id)
    }
    else => {
      expect who.confirm(paper) == if @authors.has(id) { 204 } else { 403 }
      if @authors.has(id) { @confirmed.push(id) }
    }
  }
}

fn Model.compare(self, paper: Str) {
  shown = json.decode<Credits>(admin().get(paper).json_at("credits"))
  expect shown.authors.map(author => Int(author.person_id)) == @authors
  expect scenes.unconfirmed(paper) == @authors.filter(id => not @confirmed.has(id))

  numbered = shown.affiliations.map(entry => Int(entry.institution.id))
  expect numbered == once_each(@authors.flat_map(id => @people[id].institutions))
  for at, author in shown.authors {
    expect author.marks.map(mark => numbered[mark - 1]) == @people[@authors[at]].institutions
  }

  funders = shown.funding.map(credit => Int(credit.grant.funder.id))
  expect funders == once_each(@authors.flat_map(id => @people[id].funders))
  for at, credit in shown.funding {
    holders = credit.holders.map(position => @authors[position - 1])
    expect holders == @authors.filter(id => @people[id].funders.has(funders[at]))
  }
}

test "a draft matches the model after each random edit or merge" {
  set_time_limit(120s)
  seed = each(0..6)
  with_server(() => {
    var rng = random.new(u64(seed))
    team = List.filled_by(7, at => add_member("Member", "Number {at}"))
    paper = start_paper(team)
    var model = Model {
      people: Map.of(team, colleague => (colleague.id, ModelPerson { colleague })),
      institutions: List.filled_by(7, at => add_institution("Institute {at}")),
      lead: team[0].id,
      authors: team.map(colleague => colleague.id),
    }

    for _ in 0..50 {
      model.step(edit rng, paper)
      model.compare(paper)
    }
  })
}
