#!/usr/bin/env python3
"""Runs the built server with eighty authors who act at once, and then with the largest paper."""
import json
import os
import re
import subprocess
import time
import urllib.error
import urllib.request
from concurrent.futures import ThreadPoolExecutor

ADMIN = "admin-token-for-scripts"


def call(token, method, path, body=None):
    request = urllib.request.Request(
        os.environ["URL"] + path,
        method=method,
        data=None if body is None else json.dumps(body, ensure_ascii=False).encode(),
        headers={"Authorization": f"Bearer {token}", "Content-Type": "application/json"},
    )
    try:
        with urllib.request.urlopen(request, timeout=60) as reply:
            return json.loads(reply.read() or "null")
    except urllib.error.HTTPError as error:
        raise AssertionError(f"{method} {path}: {error.code} {error.read()}") from None


def at_once(work, items, workers=8):
    with ThreadPoolExecutor(workers) as pool:
        return list(pool.map(work, items))


def timed(label, work):
    start = time.monotonic()
    result = work()
    print(f"{label}: {time.monotonic() - start:.2f} s", flush=True)
    return result


def wait_until_up():
    for _ in range(300):
        try:
            return call(ADMIN, "GET", "/people")
        except urllib.error.URLError:
            time.sleep(0.1)
    raise AssertionError("the server didn't start")


def add_institution(name):
    return call(ADMIN, "POST", "/institutions", {"name": name, "address": name})["id"]


class Member:
    def __init__(self, given, family):
        self.id = call(ADMIN, "POST", "/people", {"given": given, "family": family})["id"]
        self.token = call(ADMIN, "POST", f"/people/{self.id}/token")["token"]

    def call(self, method, path, body=None):
        return call(self.token, method, path, body)

    def join(self, institutions, award):
        grants = [{"funder_id": funder, "award": award} for funder in institutions]
        self.call("PUT", f"/people/{self.id}/affiliations", {"institution_ids": institutions})
        self.call("PUT", f"/people/{self.id}/grants", {"grants": grants})


def confirmed_paper(team):
    paper = f"/papers/{team[0].call('POST', '/papers', {'title': 'Gravity'})['id']}"
    team[0].call("PUT", f"{paper}/authors", {"person_ids": [member.id for member in team]})
    at_once(lambda member: member.call("PUT", f"{paper}/confirmation"), team, 80)
    return paper


def eighty_at_once():
    institutions = [add_institution(f"Institute {n}") for n in range(3)]
    team = [Member("Old", f"Name{n}") for n in range(80)]
    at_once(lambda member: member.join(institutions, "A1"), team, 80)
    paper = confirmed_paper(team)
    team[0].call("POST", f"{paper}/submission")

    def correct(member):
        member.call("PUT", f"{paper}/own-name", {"given": "New", "family": f"Name{member.id}"})

    at_once(correct, team, 80)
    credits = call(ADMIN, "GET", paper)["credits"]
    bylines = [author["printed"]["byline"] for author in credits["authors"]]
    assert bylines == [f"N. Name{member.id}" for member in team]
    assert all(author["marks"] == [1, 2, 3] for author in credits["authors"])


def longest_line(n):
    return "\N{MATHEMATICAL BOLD CAPITAL A}" * 195 + f"{n:05}"


def edit_after_confirming(team):
    paper, lead = confirmed_paper(team), team[0]
    ids = [member.id for member in team]

    def missing():
        return [person["id"] for person in lead.call("GET", paper)["missing_confirmations"]]

    order = ids[:250] + ids[:249:-1]
    timed("reorder", lambda: lead.call("PUT", f"{paper}/authors", {"person_ids": order}))
    assert missing() == order[251:]
    timed("retitle", lambda: lead.call("PUT", f"{paper}/title", {"title": longest_line(0) * 5}))
    assert missing() == order


def submit_by_alphabet(team):
    paper, lead = confirmed_paper(team), team[0]
    ids = [member.id for member in team]

    def set_sort_name(n):
        # No character has a longer plain form than this one's 18.
        sort_as = "\ufdfa" * 195 + f"{len(team) - n:05}"
        team[n].call("PUT", f"/people/{ids[n]}/sort-name", {"sort_as": sort_as})

    at_once(set_sort_name, range(len(team)))
    groups = {"person_ids": ids[:1], "alphabetical_ids": ids}
    timed("regroup", lambda: lead.call("PUT", f"{paper}/authors", groups))
    draft = timed("read by alphabet", lambda: lead.call("GET", paper))
    assert [person["id"] for person in draft["missing_confirmations"]] == ids[:0:-1]

    at_once(lambda member: member.call("PUT", f"{paper}/confirmation"), team)
    timed("submit by alphabet", lambda: lead.call("POST", f"{paper}/submission"))
    submitted = lead.call("GET", paper)
    assert (submitted["credits"], submitted["alphabetical_from"]) == (draft["credits"], 2)


def largest_paper():
    institutions = at_once(lambda n: add_institution(longest_line(n)), range(10_000))

    def add_member(n):
        member = Member(longest_line(0), longest_line(n))
        member.join(institutions[20 * n : 20 * (n + 1)], longest_line(n))
        return member

    team = at_once(add_member, range(500))
    edit_after_confirming(team)
    submit_by_alphabet(team)
    paper, lead = confirmed_paper(team), team[0]
    call(ADMIN, "POST", f"/institutions/{institutions[0]}/merge", {"into": institutions[-1]})

    draft = timed("read the draft", lambda: lead.call("GET", paper))
    assert [entry["number"] for entry in draft["credits"]["affiliations"]] == list(range(1, 10_000))
    assert draft["credits"]["authors"][-1]["marks"][-2:] == [9_999, 1]
    runs = [f"{first}-{first + 19}" for first in range(1, 9_981, 20)] + ["1,9981-9999"]
    assert re.findall(r"\[(.*?)\]", draft["text"]["authors"]) == runs
    assert len(draft["credits"]["funding"]) == 10_000

    timed("submit", lambda: lead.call("POST", f"{paper}/submission"))
    name = draft["credits"]["authors"][0]["name"]
    timed("correct", lambda: lead.call("PUT", f"{paper}/own-name", name))
    submitted = timed("read the submission", lambda: lead.call("GET", paper))
    assert (submitted["credits"], submitted["text"]) == (draft["credits"], draft["text"])


def names_full_of_pairs():
    team = at_once(lambda n: Member("A" + "（＂）" * 66, f"{n:04} " + "＂" * 195), range(500))
    paper, lead = confirmed_paper(team), team[0]
    draft = timed("read names full of pairs", lambda: lead.call("GET", paper))
    credited = [author["printed"]["in_funding"] for author in draft["credits"]["authors"]]
    assert credited == [f"A.{n:04}" for n in range(500)]

    lead.call("POST", f"{paper}/submission")
    name = draft["credits"]["authors"][0]["name"]
    timed("correct one of those", lambda: lead.call("PUT", f"{paper}/own-name", name))
    assert lead.call("GET", paper)["text"] == draft["text"]


with open("server.log", "w") as log:
    server = subprocess.Popen(
        [os.environ["PROGRAM"]], env={**os.environ, "ADMIN_TOKEN": ADMIN}, stderr=log
    )
try:
    wait_until_up()
    timed("eighty authors", eighty_at_once)
    timed("the largest paper", largest_paper)
    names_full_of_pairs()
finally:
    server.terminate()
    server.wait()
    with open("server.log") as log:
        print("".join([line for line in log if "audit:" not in line][-20:]))
