// Compares the server with a plain model, which rewrites every list at each merge.
import json
import keys
import random
import server/scenarios
import ./credits { Credits }
import ./lineups { Lineup }
import ./plain_credits { once_each }
import ./samples { one_of }
import ./scenes { Colleague, add_institution, add_member, admin, merge, start_paper, with_server }
import ./team { Grant, Institution, InstitutionId, Name, Person, PersonId, Profile }
import ./wording { Wording }

with scenarios
with Keys, keys.KeyChecks = scenes.test_keys()

// There are few of each, so that they often clash.
const given_names: List<Text> = ["Jane", "John", "J.", "Ann", ""]
const family_names: List<Text> = ["Smith", "SMITH", "Sato", "Lee"]
const sort_names: List<Text> = ["", "Abel", "lee", "Sat", "Zorn"]
const institution_names: List<Text> = ["JPL", "GFZ", "NASA"]
const addresses: List<Text> = ["", "Potsdam"]
const titles: List<Text> = ["Gravity", "gravity", "Ice"]
const awards: List<Text> = ["A", "a", "B"]

data ModelGrant { funder: Int, award: Text }

// In both of these, `ids` has the current id and those of the merged duplicates.
data ModelInstitution { ids: List<Int>, name: Text, address: Text = "" }

data ModelPerson {
  ids: List<Int>,
  colleague: Colleague,
  name: Name,
  sort_as: Text = "",
  institutions: List<Int> = [],
  grants: List<ModelGrant> = [],
}

// `authors` has everyone, in no order.
data ModelPaper {
  path: Text,
  title: Text = "Gravity",
  lead: Int,
  authors: List<Int>,
  placed: List<Int>,
  confirmed: List<Int> = [],
  submitted: Lineup? = none,
}

data Model {
  rng: random.Rng,
  people: Map<Int, ModelPerson> = Map(),
  institutions: Map<Int, ModelInstitution> = Map(),
  papers: List<ModelPaper> = [],
}

fn merged(ids: [Int], duplicate: Int, into: Int) -> List<Int> {
  once_each(ids.map(id => if id == duplicate { into } else { id }))
}

// ## Random choices

fn pick(edit rng: random.Rng, take ids: List<Int>, most: Size) -> List<Int> {
  rng.shuffle(edit ids)
  ids.truncate(most)
  ids
}

fn some_of(edit rng: random.Rng, take ids: List<Int>, most: Size) -> List<Int> {
  count = rng.below(most + 1)
  pick(edit rng, ids, count)
}

fn any_name(edit rng: random.Rng) -> Name {
  Name { given: one_of(edit rng, given_names), family: one_of(edit rng, family_names) }
}

fn Model.any_id_of_person(edit self, id: Int) -> Int { one_of(edit @rng, @people[id].ids) }

fn Model.any_id_of_institution(edit self, id: Int) -> Int {
  one_of(edit @rng, @institutions[id].ids)
}

// Returns the member or the administrator, with any of the member's ids to put in a path.
fn Model.editor_of(edit self, id: Int) -> Colleague {
  client = if @rng.below(4) == 0 { admin() } else { copy @people[id].colleague.client }
  Colleague { id: @any_id_of_person(id), client }
}

// ## Changes, each made to both the server and the model

fn Model.add_person(edit self) {
  name = any_name(edit @rng)
  colleague = add_member(name.given, name.family)
  id = colleague.id
  @people[id] = ModelPerson { ids: [id], colleague, name }
  @set_affiliations(id)
  @set_grants(id)
}

fn Model.add_institution(edit self) {
  name = one_of(edit @rng, institution_names)
  id = add_institution(name)
  @institutions[id] = ModelInstitution { ids: [id], name }
}

fn Model.edit_institution(edit self) {
  id = one_of(edit @rng, @institutions.keys())
  (name, address) = (one_of(edit @rng, institution_names), one_of(edit @rng, addresses))
  body = json.object().put("name", name).put("address", address).finish()
  expect admin().put("/institutions/{id}", body).status() == 204
  @institutions[id].name = name
  @institutions[id].address = address
}

fn Model.rename(edit self, id: Int) {
  name = any_name(edit @rng)
  @editor_of(id).rename(name.given, name.family)
  if name.family != @people[id].name.family { @people[id].sort_as = "" }
  @people[id].name = name
}

fn Model.set_sort_name(edit self, id: Int) {
  sort_as = one_of(edit @rng, sort_names)
  @editor_of(id).set_sort_name(sort_as)
  @people[id].sort_as = sort_as
}

fn Model.set_affiliations(edit self, id: Int) {
  chosen = some_of(edit @rng, @institutions.keys(), 3) + some_of(edit @rng, @institutions.keys(), 1)
  sent = chosen.map(institution => @any_id_of_institution(institution))
  @editor_of(id).set_affiliations(sent)
  @people[id].institutions = once_each(chosen)
}

fn Model.set_grants(edit self, id: Int) {
  count = @rng.below(4)
  chosen = List.filled_by(count, _ => ModelGrant {
    funder: one_of(edit @rng, @institutions.keys()),
    award: one_of(edit @rng, awards),
  })

  var sent = List<(Int, Str)>()
  for grant in chosen {
    sent.push((@any_id_of_institution(grant.funder), grant.award))
  }

  @editor_of(id).set_grants(sent)
  @people[id].grants = once_each(chosen)
}

fn Model.merge_people(edit self) {
  [duplicate, into] = pick(edit @rng, @people.keys(), 2) else return
  expect merge("people", duplicate, into).status() == 204
  gone = @people.swap_remove(duplicate) else panic("the duplicate was picked from these")
  expect gone.colleague.client.get("/people").status() == 401

  edit kept = @people[into]
  kept.ids += gone.ids
  kept.institutions = once_each(kept.institutions + gone.institutions)
  kept.grants = once_each(kept.grants + gone.grants)
  for edit paper in @papers {
    paper.authors = merged(paper.authors, duplicate, into)
    paper.placed = merged(paper.placed, duplicate, into)
    paper.confirmed = merged(paper.confirmed, duplicate, into)
    if paper.lead == duplicate { paper.lead = into }
  }
}

fn Model.merge_institutions(edit self) {
  [duplicate, into] = pick(edit @rng, @institutions.keys(), 2) else return
  expect merge("institutions", duplicate, into).status() == 204
  gone = @institutions.swap_remove(duplicate) else panic("the duplicate was picked from these")
  @institutions[into].ids += gone.ids
  for id in @people.keys() {
    edit person = @people[id]
    person.institutions = merged(person.institutions, duplicate, into)
    for edit grant in person.grants {
      if grant.funder == duplicate { grant.funder = into }
    }

    person.grants = once_each(person.grants)
  }
}

fn Model.start_paper(edit self, size: Size) {
  authors = pick(edit @rng, @people.keys(), size)
  path = start_paper(authors.map(id => @people[id].colleague))
  @papers.push(ModelPaper { path, lead: authors[0], authors, placed: authors })
  if @rng.below(3) > 0 { @set_authors(@papers.size - 1) }
}

fn ModelPaper.unless_submitted(self, status: Int) -> Int {
  if @submitted is none { status } else { 409 }
}

fn Model.set_authors(edit self, at: Size) {
  var chosen = some_of(edit @rng, @people.keys(), 5) + [@papers[at].lead]
  @rng.shuffle(edit chosen)
  split = @rng.below(chosen.size + 1)
  @send_authors(at, chosen[..split], chosen[split..])
}

// A wholly new list would seldom leave a confirmation standing, so this makes a small change to one
// that everyone has confirmed.
fn Model.regroup(edit self, at: Size) {
  paper = copy @papers[at]
  for id in paper.authors { @papers[at].confirm(@people[id].colleague) }
  unplaced = some_of(edit @rng, paper.placed, 1)
  placed = paper.placed.filter(id => not unplaced.has(id)) + some_of(edit @rng, @people.keys(), 2)
  alphabetical = paper.authors + some_of(edit @rng, @people.keys(), 1)
  @send_authors(at, placed, alphabetical)
}

fn Model.send_authors(edit self, at: Size, placed: [Int], alphabetical: [Int]) {
  placed_ids = placed.map(id => @any_id_of_person(id))
  body = scenes.groups_json(placed_ids, alphabetical.map(id => @any_id_of_person(id)))

  edit paper = @papers[at]
  status = @people[paper.lead].colleague.client.put("{paper.path}/authors", body).status()
  expect status == paper.unless_submitted(204)
  if status != 204 { return }
  was_placed = replace(edit paper.placed, once_each(placed))
  paper.authors = once_each(placed + alphabetical)
  paper.confirmed.retain(id => placed.has(id) or (alphabetical.has(id) and not was_placed.has(id)))
  paper.confirmed.retain(id => ahead_of(id, was_placed).has_all(ahead_of(id, placed)))
}

fn ahead_of(id: Int, placed: [Int]) -> Set<Int> {
  if placed.find(id) is some(at) { Set.of(placed[..at]) } else { Set.of(placed) }
}

fn ModelPaper.set_title(edit self, who: Colleague, title: Str) {
  status = who.set_title(@path, title)
  expect status == if who.id == @lead { @unless_submitted(204) } else { 403 }
  if status != 204 or title == @title { return }
  @title = title
  @confirmed.clear()
}

fn ModelPaper.set_lead(edit self, id: Int, sent: Int) {
  status = admin().put("{@path}/lead", scenes.lead_json(sent)).status()
  expect status == @unless_submitted(if @authors.has(id) { 204 } else { 400 })
  if status == 204 { @lead = id }
}

fn ModelPaper.confirm(edit self, who: Colleague) {
  status = who.confirm(@path)
  expect status == if @authors.has(who.id) { @unless_submitted(204) } else { 403 }
  if status == 204 { @confirmed.push(who.id) }
}

fn ModelPaper.withdraw(edit self, who: Colleague) {
  status = who.withdraw(@path)
  expect status == if @authors.has(who.id) { @unless_submitted(204) } else { 403 }
  if status == 204 { @confirmed.retain(id => id != who.id) }
}

fn Model.submit(edit self, at: Size, id: Int) {
  paper = copy @papers[at]
  is_confirmed = paper.authors.all(author => paper.confirmed.has(author))
  status = @people[id].colleague.submit(paper.path)
  expect status
    == if id != paper.lead { 403 } else if is_confirmed { paper.unless_submitted(204) } else { 409 }
  if status != 204 { return }

  @papers[at].submitted = @lineup_of(paper)
  @start_paper(5)  // so that there are always two drafts
}

// Random confirmations would seldom be complete, so this gathers all but perhaps one.
fn Model.confirm_and_submit(edit self, at: Size) {
  silent = some_of(edit @rng, @papers[at].authors, 1)
  for id in copy @papers[at].authors {
    if not silent.has(id) { @papers[at].confirm(@people[id].colleague) }
  }

  @submit(at, @papers[at].lead)
}

fn Model.correct_name(edit self, at: Size, id: Int) {
  name = any_name(edit @rng)
  person = @people[id]
  edit paper = @papers[at]
  status = person.colleague.correct(paper.path, name.given, name.family).status()
  expect status
    == if not paper.authors.has(id) { 403 } else if paper.submitted is none { 409 } else { 204 }

  edit submitted = paper.submitted else return
  edit stored = submitted.credits
  own = stored.authors.map(author => person.ids.has(Int(author.person_id)))
  others = stored.authors
    .filter(author => not person.ids.has(Int(author.person_id)))
    .map(author => author.name)
  for entry, is_own in own {
    if not is_own { continue }
    stored.authors[entry].name = name
    stored.authors[entry].printed = plain_credits.printed(name, entry, others)
  }
}

fn Model.step(edit self) {
  id = one_of(edit @rng, @people.keys())
  who = copy @people[id].colleague
  at = @rng.below(@papers.size)
  match @rng.below(33) {
    0 | 1 => @merge_people()
    2 | 3 => @merge_institutions()
    4 => @add_person()
    5 => @add_institution()
    6 => @edit_institution()
    7 => @rename(id)
    8 | 9 => @set_affiliations(id)
    10 | 11 => @set_grants(id)
    12 | 13 => @set_authors(at)
    14 => {
      title = one_of(edit @rng, titles)
      @papers[at].set_title(who, title)
    }
    15 => {
      sent = @any_id_of_person(id)
      @papers[at].set_lead(id, sent)
    }
    16 => @papers[at].withdraw(who)
    17 | 18 => @papers[at].confirm(who)
    19 => @submit(at, id)
    20..=22 => @confirm_and_submit(at)
    23 | 24 => @set_sort_name(id)
    25..=27 => @regroup(at)
    else => @correct_name(at, id)
  }
}

// ## What the server should show

fn Model.institution(self, id: Int) -> Institution {
  known = @institutions[id]
  Institution { id: InstitutionId(id), name: known.name, address: known.address }
}

fn Model.profile(self, id: Int) -> Profile {
  person = @people[id]
  Profile {
    id: PersonId(id),
    name: person.name,
    sort_as: person.sort_as,
    affiliations: person.institutions.map(institution => @institution(institution)),
    grants: person.grants.map(grant => Grant {
      funder: @institution(grant.funder),
      award: grant.award,
    }),
  }
}

// The model's names are ASCII, and a space sorts before any of their letters.
fn Model.index_entry(self, id: Int) -> Text {
  person = @people[id]
  family = if person.sort_as == "" { "{person.name.family}" } else { "{person.sort_as}" }
  "{family} {person.name.given} {id.zero_pad(4)}".replace(".", "").lower_ascii()
}

fn Model.order_of(self, paper: ModelPaper) -> List<Int> {
  others = paper.authors.filter(id => not paper.placed.has(id))
  paper.placed + others.sorted_by(id => @index_entry(id))
}

fn Model.lineup_of(self, paper: ModelPaper) -> Lineup {
  if paper.submitted is some(stored) { return stored }
  order = @order_of(paper)
  Lineup {
    credits: plain_credits.credits_of(order.map(id => @profile(id))),
    alphabetical_from: order.find_where(id => not paper.placed.has(id)).map(at => at + 1),
    mark_style: :in_runs,
  }
}

data ShownPaper is json.Json {
  title: Text,
  lead_id: Int,
  status: Text,
  credits: Credits,
  alphabetical_from: Int?,
  text: Wording,
  missing_confirmations: List<Person>,
}

fn Model.compare_paper(self, paper: ModelPaper) {
  expected = @lineup_of(paper)
  missing = @order_of(paper).filter(id => not paper.confirmed.has(id))
  expect json.decode<ShownPaper>(admin().get(paper.path).body) == ShownPaper {
    title: paper.title,
    lead_id: paper.lead,
    status: if paper.submitted is none { "draft" } else { "submitted" },
    text: plain_credits.text_of(expected.credits),
    credits: expected.credits,
    alphabetical_from: expected.alphabetical_from,
    missing_confirmations: missing.map(id => Person { id: PersonId(id), name: @people[id].name }),
  }
}

fn Model.compare_person(self, id: Int, asked_id: Int) {
  expect json.decode<Profile>(admin().get("/people/{asked_id}").body) == @profile(id)
  own = @papers.filter(paper => paper.authors.has(id))
  expect scenes.listed_papers("author={asked_id}") == own.map(paper => paper.path)
  expect scenes.listed_papers("awaiting={asked_id}")
    == own.filter(paper => not paper.confirmed.has(id)).map(paper => paper.path)
}

fn Model.compare(edit self) {
  for paper in @papers { @compare_paper(paper) }
  id = one_of(edit @rng, @people.keys())
  asked_id = @any_id_of_person(id)
  @compare_person(id, asked_id)
}

type Seed = u64 where it < 32

test "every paper matches the model after each random change" (seed: Seed) {
  set_time_limit(120s)
  with_server(() => {
    var model = Model { rng: random.new(seed) }
    for _ in 0..7 { model.add_institution() }
    for _ in 0..7 { model.add_person() }
    for size in [7, 3] { model.start_paper(size) }

    for _ in 0..70 {
      model.step()
      model.compare()
    }
  })
}
