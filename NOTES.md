# Notes

## Open questions
- **Should U+FFF9 to U+FFFB and U+13430 to U+13442 be skipped when names are compared?** The rule for names skips them as invisible, but matching doesn't. So if Jane Smith's co-author is John Smith with one of them in his family name, both print as "J. Smith", against rule 3.

## Rules that must always hold
1. My affiliation marks point to my institutions, which are numbered from one in order of first appearance, with no gaps, repeats or unused entries. With each run written out, the marks printed after my name are exactly those, once each.
2. On a draft, the placed authors come first, in the lead's order, and everyone else follows once each in alphabetical order, whatever has been renamed or merged and however their ids were sent. After my duplicate is merged I appear once, in the earlier of my positions, and nobody else is lost or reordered. The alphabetical group counts as one position, and within it I stand where the kept person sorts.
3. No reader of a draft can mistake my initials for a co-author's.
4. Each of my grants is credited to me, and nobody else's is.
5. A submitted paper never changes, except for my own name when I ask. That covers its credits and the ids in them, its text, order, `alphabetical_from` and style of marks, and its title, lead and confirmations. Only its `lead_id` follows a merge.
6. No paper is submitted with my name on it unless my confirmation stands. Undoing an edit doesn't bring one back. It ends in just these ways, so a newcomer to the alphabetical group, a new name or sort name, or a merge that moves me doesn't end it:
   - I withdraw it.
   - The lead sends a title that differs in any way from the current one.
   - A new author list leaves me out, or makes me alphabetical when I was placed, even at the same position.
   - A new author list has anyone ahead of me who wasn't ahead of me as the draft showed just before. On both lists, every placed author is ahead of the alphabetical ones, and those aren't ahead of one another.
7. Only I or the administrator edit my profile or my sort name, only the lead orders or submits a paper, and only the administrator merges.
8. No route takes a name or a sort name that breaks README.md's rule for names.
9. Abbreviating my name never prints half of a pair of parentheses that I sent. Outside the parentheses and quotes that it leaves out, each word in a script without capitals is printed as I sent it.

## Other rules

### Callers and requests
- The administrator is a token and not a person, so can't be an author. Issuing a member's token ends that member's last one, and a repeat with the same `Idempotency-Key` issues another.
- A request that's still arriving or waiting with an ended token is refused, though a transaction that has already begun may commit.
- Nothing is ever deleted but a confirmation or an entry in a list.
- A name, an address or an award number is one line of up to 200 characters, and a title of up to 1,000, with no space at either end. A given name may be empty.
- Something that's sent twice in a list counts once, in its earlier place, even if one of the two has a merged duplicate's id.
- `/healthz` answers 200 even while the database is away, when other routes answer 503.

### Names
- A family name made only of symbols, such as "Ⓕ", is refused even if they stand for letters.
- U+3164 is invisible, and not a space, so "Fry", "and" and "Ghost" joined by it are one word, and accepted.
- A middle initial tells two names apart, so "J. Smith" and "J. A. Smith" aren't expanded.
- Words are divided at spaces, so one that mixes scripts, such as "Wei-伟", stays whole. Georgian counts as a script without capitals. Digits, the ʻokina and Latin's click letters don't.
- A parenthesis or a quote that has no partner leaves nothing out. If a pair opens in the given name and closes in the family name, neither is abbreviated.
- Double quotes are around whole words if no letter or digit stands between either quote and the next space or parenthesis outside it. Single quotes and « » leave nothing out.
- An abbreviation skips a given name such as "-", which has no letter, digit or pair.
- Sorting takes plain forms before it picks out letters and digits, so "Ⅲ" counts as "iii" and "²" as "2". Every combining mark counts as an accent, and a Greek word's final "Σ" as "ς".

### Drafts
- A draft credits all of each author's current affiliations and grants.
- A funder is an institution, and is merged as one. Two grants are the same if their funders are, and their award numbers match exactly.
- The lead has to be an author, needn't go first, and confirms like anyone else. They can take a silent author off the list.
- A confirmation is for the draft as it stands when the request is carried out, even if the lead has edited it since I read it.

### Merges
- A merged person has the kept person's name, sort name (even if that's none) and token, and their affiliations and grants followed by the duplicate's. They lead what either led. A merge that would overfill a profile is refused.
- A merged person has confirmed if either half's confirmation still stands, even if the other half had just lost its place.
- A merge can't be undone. A duplicate's id then stands for the one that was kept, except in another merge, a new token or an institution's edit, which need the current id.

### Submitted papers
- A name correction is for one paper, and leaves the profile alone. It never changes how a co-author is printed, so if Jane Fry becomes Jane Smith, John Smith's grant stays credited to "J.S.".
- A submitted paper keeps both entries of a person who is merged later, and her correction changes both. They're credited separately, so a grant that both held goes to "J.R. and J.R.". If a co-author has her very name, each entry is numbered by its own position.
