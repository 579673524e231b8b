import keys
import random
import unicode
import server/scenarios { Reply }
import ./samples { one_of }
import ./scenes { Colleague, add_member, admin, name_json, start_paper, with_server }

with scenarios
with Keys, keys.KeyChecks = scenes.test_keys()

test "true names are accepted, and stored as they were sent" {
  with_server(() => {
    names: List<(Str, Str)> = [
      ("Metin", "And"),
      ("Sandra", "Anderson"),
      ("John", "Smith Jr."),
      ("William (Bill)", "Ng"),
      ("", "王"),
      ("Ｊｕｎ", "Sa\u{200b}to"),
    ]
    for (given, family) in names {
      expect add_member(given, family).profile().name == Name { given, family }
    }
  })
}

test "a name can't add an author or a mark to a paper, or print as a blank" {
  with_server(() => {
    (john, jane) = (add_member("John", "Smith"), add_member("Jane", "Fry"))
    john.set_affiliations([scenes.add_institution("JPL")])
    (paper, draft) = (scenes.submitted_paper([john, jane]), start_paper([john, jane]))
    before = (admin().get(paper).body, admin().get("/people").body)

    forgeries: List<(Str, Str, Str)> = [
      ("Jane", "Fry [1] and A. Ghost", "family"),
      ("Jane", "Fry, A. Ghost", "family"),
      ("Jane", "Fry and Ghost", "family"),
      ("Jane", "Fry［1］", "family"),
      ("Jane", "\u{3164}", "family"),
      ("Ann and", "Fry", "given"),
    ]
    for (given, family, field) in forgeries {
      body = name_json(given, family)
      replies = [
        jane.correct(paper, given, family),
        jane.client.put("/people/{jane.id}/name", body),
        admin().put("/people/{jane.id}/name", body),
        admin().post("/people", body),
      ]
      for path in [paper, draft] { expect scenes.byline(path) == "J. Smith [1] and J. Fry" }
      for reply in replies {
        expect reply.status() == 400 and reply.text_at("field") == field
      }
    }

    expect (admin().get(paper).body, admin().get("/people").body) == before
  })
}

expect Given.of(each("and", "and Ann", "Ann and")) is none

expect Family.of(each("and", "Fry\u{2800}and\u{2800}Ghost", "Fry a\u{fff9}nd Ghost", "\u{13441}"))
  is none

expect Family.of(each("Fry-and-Ghost", "Fry AND Ghost", "and´s", "and\u{323}")) is not none

test "no space or invisible character hides an \"and\", or passes for a family name" {
  for code in 0..=0x10ffff {
    char = Char.of(u32(code)) else continue
    if char.is_space() { expect Family.of("Fry{char}and{char}Ghost") is none }
    if unicode.is_default_ignorable(char) {
      expect Family.of("Fry {char}a{char}nd{char} Ghost") is none and Family.of("{char}-") is none
    }
  }
}

// ## Every route

// What a reader sees, and some ways to type it.
const spellings: List<(Text, List<Text>)> = [
  ("and", ["and", "ａｎｄ", "𝐚𝐧𝐝", "a\u{200b}nd", "an\u{3164}d"]),
  ("And", ["And", "Ａｎｄ"]),
  ("s", ["s", "ｓ"]),
  ("7", ["7", "𝟕"]),
  (" ", [" ", "\u{a0}", "\u{1680}", "\u{2009}", "\u{3000}"]),
  ("", ["\u{ad}", "\u{200d}", "\u{115f}", "\u{3164}", "\u{fe0f}"]),
  ("-", ["-", "－"]),
  ("(", ["(", "（"]),
  ("´", ["´"]),
  ("[", ["[", "［"]),
  ("]", ["]", "］"]),
  (",", [",", "，", "﹐"]),
]

data Part { typed: Text = "", seen: Text = "" }

fn any_part(edit rng: random.Rng) -> Part {
  var part = Part {}
  for _ in 0..=rng.below(4) {
    (seen, ways) = one_of(edit rng, spellings)
    part.seen += seen
    part.typed += one_of(edit rng, ways)
  }

  Part { typed: unicode.trim(part.typed), seen: part.seen }
}

// Whether a reader of an author list would find a mark or the end of an entry in it.
fn Part.breaks_entry(self) -> Bool {
  entry = "J. {@seen} Fry"
  [" and ", ",", "[", "]"].any(sign => entry.contains(sign))
}

fn Part.names_someone(self) -> Bool { @seen.bytes.any(byte => byte.is_letter() or byte.is_digit()) }

// Sends it about the member's own profile or paper, as the administrator if a member may not.
fn send_name(member: Colleague, paper: Str, route: (Text, Text), name: Str) -> Reply {
  (method, pattern) = route
  path = pattern.replace("/papers/:id", paper).replace(":id", "{member.id}")
  reply = member.client.call(method, path, name)
  if reply.status() == 403 { admin().call(method, path, name) } else { reply }
}

fn reads_a_name(route: (Text, Text)) -> Bool {
  bo = add_member("Bo", "Kim")
  send_name(bo, start_paper([bo]), route, name_json("Bo", "")).contains(`"field":"family"`)
}

fn shown_names(paper: Str) -> Text { admin().get("/people").body + admin().get(paper).body }

type Seed = u64 where it < 8

// This finds each route that reads a name by itself, including any that's added later.
test "every route takes just the names that read as one person's" (seed: Seed) {
  set_time_limit(120s)
  with_server(() => {
    routes = scenarios.served_routes().filter(route => reads_a_name(route))
    expect routes.size >= 3

    ann = add_member("Ann", "Lee")
    paper = scenes.submitted_paper([ann])

    var rng = random.new(seed)
    for route in routes {
      for _ in 0..30 {
        part = any_part(edit rng)
        tries = [
          ("given", name_json(part.typed, "Fry"), part.breaks_entry()),
          (
            "family",
            name_json("Jane", part.typed),
            part.breaks_entry() or not part.names_someone(),
          ),
        ]
        for (field, name, is_false) in tries {
          before = shown_names(paper)
          reply = send_name(ann, paper, route, name)
          if is_false {
            expect reply.status() == 400 and reply.text_at("field") == field
            expect shown_names(paper) == before
          } else {
            expect reply.status() == if route.0 == "POST" { 201 } else { 204 }
            expect shown_names(paper).contains(name)
          }
        }
      }
    }
  })
}

test "a sort name is taken just if it's empty or would do as a family name" (seed: Seed) {
  with_server(() => {
    ann = add_member("Ann", "Lee")
    var rng = random.new(seed), stored = ""
    for _ in 0..30 {
      part = any_part(edit rng)
      reply = ann.client.put("/people/{ann.id}/sort-name", scenes.sort_name_json(part.typed))
      if part.typed.is_empty() or (part.names_someone() and not part.breaks_entry()) {
        expect reply.status() == 204
        stored = part.typed
      } else {
        expect reply.status() == 400 and reply.text_at("field") == "sort_as"
      }

      expect ann.profile().sort_as == stored
    }
  })
}
