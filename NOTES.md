# Notes

## Rules that must always hold
1. My affiliation marks point to my institutions, which are numbered from one in order of first appearance, with no gaps, repeats or unused entries.
2. After my duplicate is merged I appear once on each draft, in the earlier of my positions, and nobody else is lost or reordered. The alphabetical group counts as one position, and within it I stand where the kept person sorts.
3. No reader of a draft can mistake my initials for a co-author's.
4. Each of my grants is credited to me, and nobody else's is.
5. A submitted paper's credits and text never change, except for my own name when I ask.
6. No paper is submitted with my name on it until I've confirmed it. Once the lead has changed the title, taken away my place or placed someone new ahead of me, it isn't submitted until I've confirmed again. A newcomer to the alphabetical group ends nobody's confirmation.
7. Only I or the administrator edit my profile or my sort name, only the lead orders or submits a paper, and only the administrator merges.
8. No route takes a name or a sort name that breaks README.md's rule for names.
9. On a draft, the placed authors come first, in the lead's order, and everyone else follows once each in alphabetical order, whatever has been renamed or merged and however their ids were sent.
10. A submitted paper's order never changes, and nor does its `alphabetical_from`.
11. With each run written out, the marks printed after my name are exactly my `marks`, once each. No run takes in an institution that isn't mine.
12. Abbreviating my name never prints half of a pair of parentheses that I sent.
13. Outside the parentheses and quotes that an abbreviation leaves out, each word of my name in a script without capitals is printed as I sent it.

## Other rules
- Everyone who is signed in sees every profile and paper. Nothing is ever deleted but a confirmation or an entry in a list.
- The administrator is a token and not a person, so can't be an author. They can issue any member's token, which ends that member's last one. A request that's still arriving or waiting with an ended token is refused, though a transaction that has already begun may commit.
- A name, an address or an award number is one line of up to 200 characters, and a title of up to 1,000, with no space at either end. A given name may be empty. A family name made only of symbols, such as "Ⓕ", is refused even if they stand for letters.
- U+3164 is invisible, and not a space, so "Fry", "and" and "Ghost" joined by it are one word, and accepted.
- An author list prints "J. Smith", or "Jane Smith" if that's ambiguous. A funding credit tries "J.S." first, and ends with "Jane Smith (author 3)" for namesakes.
- A middle initial tells two names apart, so "J. Smith" and "J. A. Smith" aren't expanded.
- Words are divided at spaces, so one that mixes scripts, such as "Wei-伟", stays whole. Georgian counts as a script without capitals. Digits, the ʻokina and Latin's click letters don't.
- A parenthesis or a quote that has no partner leaves nothing out. If a pair opens in the given name and closes in the family name, neither is abbreviated.
- Double quotes are around whole words if no letter or digit stands between either quote and the next space or parenthesis outside it. Single quotes and « » leave nothing out.
- An abbreviation skips a given name such as "-", which has no letter, digit or pair.
- In `credits`, an author's `marks` has every number, in the order of their own affiliations, so the first is their main institution.
- `text.authors` prints marks from lowest to highest, with no spaces. Each run is as long as it can be, and one of three or more is its first and last with a hyphen, as in "[1-3,5,6]". An author with no affiliation has no brackets.
- A submitted paper keeps the style of marks that it was submitted with, even after a name correction.
- A draft credits all of each author's current affiliations and grants.
- A funder is an institution, and is merged as one. Two grants are the same if their funders are, and their award numbers match exactly.
- Something that's sent twice in a list counts once, in its earlier place, even if one of the two has a merged duplicate's id.
- `person_ids` has to be sent, even if it's empty.
- Sorting takes plain forms before it picks out letters and digits, so "Ⅲ" counts as "iii" and "²" as "2". Every combining mark counts as an accent, and a Greek word's final "Σ" as "ς".
- U+02BC and the ʻokina count as letters in sorting, while ' and ’ are skipped.
- The lead has to be an author, needn't go first, and confirms like anyone else.
- No paper is submitted with a confirmation missing. The lead can take a silent author off the list.
- A confirmation is for the draft as it stands when the request is carried out, even if the lead has edited it since I read it.
- A title that differs in any way from the current one ends every confirmation of that draft.
- A new author list ends my confirmation if it leaves me out, or has anyone ahead of me who wasn't ahead of me as the draft showed just before. On both lists, every placed author is ahead of the alphabetical ones, and those aren't ahead of one another.
- It also ends mine if I was placed and am now alphabetical, even at the same position.
- Undoing an edit doesn't bring a confirmation back. Nothing else ends one, not even a change of name or sort name or a merge that moves me, unless I withdraw it.
- A merged person has the kept person's name, sort name (even if that's none) and token, and their affiliations and grants followed by the duplicate's. They lead what either led. A merge that would overfill a profile is refused.
- A merged person has confirmed if either half's confirmation still stands, even if the other half had just lost its place.
- A merge can't be undone. A duplicate's id then stands for the one that was kept, except in another merge, a new token or an institution's edit, which need the current id.
- A submitted paper's title, lead and confirmations are fixed too, and its credits keep the ids that they were submitted with. Its `lead_id` follows a merge.
- A submitted paper keeps both halves of a duplicate, and the merged person's name correction changes both. Only other people's names make hers be spelled out or numbered.
- Her two entries are credited separately. So a grant that both held goes to "J.R. and J.R.", and if a co-author has her very name, each entry is numbered by its own position.
- A name correction is for one paper, and leaves the profile alone. It never changes how a co-author is printed, so if Jane Fry becomes Jane Smith, John Smith's grant stays credited to "J.S.".
- A corrected name is spelled out if it matches a co-author's by today's rules, or as that paper prints it.
- `/healthz` answers 200 even while the database is away, when other routes answer 503.
