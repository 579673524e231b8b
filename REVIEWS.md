# Reviews

## 2027-01-08, at 757121b

Two bugs, both in how names are printed. No lost data, panic or wrong access was found.

### What was tried
- 10,000 random steps over HTTP (edits, merges, author lists, confirmations, submissions and corrections), with drafts, submitted papers and their text compared with a separate model. They all matched.
- Names in nine scripts, malformed bodies and ids, strangers, a token that ended in mid-request, and a merge that would overfill a profile.
- Two copies on one database: a submission against a new title, a new list, a withdrawal, a merge and another submission; opposite merges; and one idempotency key sent six times at once.
- A server killed during 600 keyed writes, which were then sent again, and a restart of the database. Nothing was lost or done twice.
- 500 authors with the longest names and 20,000 institutions. The draft was read in 3.7 s and submitted in 4.2 s. On an ordinary paper of 500, eighty corrections at once were all kept, in 5.7 s.

### Bugs
In each, every author has one grant from NASA, and they're placed on a draft in the order named.

**1. A funding credit runs a name's words together if its script has no capitals.**
- Input: one author, with `given` "राम कुमार" and `family` "शर्मा", and the award G0.
- Right answer: "NASA (G0 to राम कुमार शर्मा)". NOTES.md says that such a script isn't abbreviated, and the author list does print the name with its spaces.
- Seen: "NASA (G0 to रामकुमारशर्मा)", like "RamKumarSharma". It's in `printed.in_funding` too, which a submission stores.
- Likewise, "דוד" "בן גוריון" is credited as "דודבןגוריון", and "عبد الله" "بن سعيد" as "عبداللهبنسعيد", where the letters of separate words join up. Even the spaces inside one part of the name go. For Chinese, a test expects "小明王", and that reads well.

**2. Some initials that look the same aren't expanded.** Rule 3 says that no reader can mistake my initials for a co-author's.

| Authors | Seen | Right answer |
|-|-|-|
| "Đức" "Nguyen" (U+0110) and "Ðạt" "Nguyen" (U+00D0, a common way to type that letter) | "Đ. Nguyen and Ð. Nguyen", with grants to "Đ.N." and "Ð.N." | "Đức Nguyen" and "Ðạt Nguyen" in both places, as when both have U+0110 |
| "Үміт" "Ахметова" (Kazakh, U+04AE) and "Yuki" "Abe" | Grants to "Ү.А." and "Y.A." | "Ү. Ахметова" and "Y. Abe", as with the Russian "У" |
| "Әлия" "Ахметова" (Kazakh, U+04D8) and "Əli" "Abbasov" (Azerbaijani, U+018F) | Grants to "Ә.А." and "Ə.A." | "Ә. Ахметова" and "Ə. Abbasov" |

For the last two, NOTES.md also says that a Cyrillic letter whose capital looks like another alphabet's doesn't tell names apart.

### For the owner to decide
README.md or NOTES.md allows each of these. Each was tried, and could hurt someone.
- **A correction can make a co-author's initials ambiguous.** On a submitted paper, Jane Fry became Jane Smith, and John Smith stayed "J. Smith", with his grant to "J.S.". When she gave "J." as her given name, it read "J. Smith and J. Smith".
- **Nobody approves a name.** Bo Zhang confirmed and then renamed himself Cy Abel, and the paper was submitted as "A. Young and C. Abel". A correction to "Albert Einstein" was taken too, and the lead can't undo it. The family names "Fry & A. Ghost" and "Li аnd A. Ghost" (with a Cyrillic "а") each print as two authors.
- **A sort name can take first place from someone who has confirmed.** On a wholly alphabetical paper, Cy Abel confirmed as first author. The lead, Ann Young, set her sort name to "0" and submitted "A. Young and C. Abel".
- **A confirmation doesn't say what was read.** One that's sent after the lead changes the title counts for the new title, though the author may have seen only the old one.
- **Awards and institutions are printed as typed.** Bo's award "X-9 to A.Y.; X-10" reads as if X-9 were Ann's. "G-17", "g-17" and "G‐17" (with U+2010) are credited as three grants.
- **A mistaken merge reaches submitted papers.** After Wen Wang was merged into her co-author Wei Wang, Wei's correction renamed both entries. The merge can't be undone, and a correction can't give them different names again.
- **A middle initial or an accent is enough to tell names apart.** "J. Smith" (Jane) stays beside "J. A. Smith" (John A.), and "Ș. Popa" beside "Ş. Popa", though those are two ways to type one Romanian letter.
- **Some Latin letters sort after Z.** "Ðặng" (U+00D0), "Þórsson", "Ħili" and "Əliyev" all follow "Zorn", and "OʼNeil" (U+02BC) follows "Owen", until their owners set sort names.
- **Earlier submissions keep their unsorted marks,** as NOTES.md asks about. So does one that an old build submits to the new database: its draft read "B. Zhang [1-3]", and it now reads "B. Zhang [3,1,2]" for good.

## 2027-01-08, a second review, at c6d58bb

Two more bugs, both in how names are printed. No lost data, panic or wrong access was found. The code hasn't changed since the review above, so its findings aren't repeated here.

### What was tried
- About sixty names with brackets, quotes, dots, suffixes, particles or two scripts. The order of 4,000 random names in six scripts matched a separate model of README.md's alphabet.
- Paging and odd query strings, misspelled and repeated JSON fields, and one idempotency key on another paper, with another method, from another member and after a refusal.
- A proxy that cut the database's connections 2,074 times, favoring the reply to a commit. Each of 480 keyed writes was done once, no write was half done, and every reply was true to what was stored. A write behind a locked table got 503 after 30 s, and changed nothing.
- An upgrade from the first release's data (c6c1849), and a dump and restore. A submitted paper read the same after each, tokens still worked, and the restored database still refused to delete a submission.
- 500 authors acting at once, in editing profiles, confirming, reading and correcting. All succeeded, and the slowest round, the corrections, took 26 s.
- 500 authors with names that are costly to normalize (under 5 s a request), and 10,000 papers of eighty authors (under 0.1 s to list, read, edit or merge).

### Bugs
In each, the authors are placed on a draft in the order named, and hold the NASA grants G0 and G1. Submitting stores the wrong text.

**1. A name with its own script in parentheses loses the "(" and keeps the ")".** Authors often write their names this way, and the rule for names accepts it.

| `given`, `family` | Seen in `text.authors` | Seen in `text.funding` |
|-|-|-|
| "Wei (伟)" "Wang", then "Ann" "Young" | "W. 伟) Wang and A. Young" | "NASA (G0 to W.伟)W.; G1 to A.Y.)" |
| "Wei" "Wang (王伟)", then "Ann" "Young" | "W. Wang (王伟) and A. Young", which is right | "NASA (G0 to W.W.王伟); G1 to A.Y.)" |
| "Min-jun (민준)" "Kim" | "M.-j. 민준) Kim" | "NASA (G0 to M.-j.민준)K.)" |

- Right answer: both parentheses or neither, as in "W. (伟) Wang" or "W. Wang", and "G0 to W.W.". "Robert (Bob)" loses both, and "Wei（伟）" with wide ones gives "W. Wang". No owner would print half a pair in someone's name.
- It reaches co-authors too. The stray ")" closes NASA's list, so Ann's G1 reads as if it had no funder.
- Quotes go the same way: the given name `Wei "伟"` gives `W. 伟" Wang`. So does a correction of a submitted paper to "Wei (伟)".

**2. The author list drops the dots from a given name whose script has no capitals.**
- Input: `given` "ए. पी. जे." and `family` "कलाम" (A. P. J. Kalam).
- Right answer: "ए. पी. जे. कलाम". NOTES.md says that such a script isn't abbreviated, so the name should be printed as it was sent. Latin initials such as "J.R." keep their dots.
- Seen: "ए पी जे कलाम". Likewise "א.ב." "יהושע" gives "א ב יהושע", and "கே.எஸ்." "ரவி" gives "கே எஸ் ரவி".
- Unlike the first review's bug 1, this is in `text.authors`.

### For the owner to decide
README.md or NOTES.md allows each of these. Each was tried, and could hurt someone.
- **A merge can overrule a withdrawal.** Bo confirmed under both of his ids, and later withdrew under the one that was then kept. After the merge, his duplicate's older confirmation counted, and the paper was submitted with his name.
- **The administrator can confirm for anyone,** by issuing their token and using it. The paper was submitted, and all that the member saw was a 401 for their old token.
- **A profile edit that's meant for a new project reaches every confirmed draft.** After all had confirmed, Bo moved from GFZ to JPL and replaced his NASA grant with ESA's. The paper was submitted with JPL and ESA alone, and no correction can mend that.
- **The lead can drop an author who has confirmed, and submit at once.** Ann removed Bo, the first author, and submitted "A. Young" without confirming again. The paper is gone from `/papers?author=` for Bo, and can't be reopened.
- **A mistaken merge of institutions can't be undone.** After GFZ was merged into PIK, its author's draft read "PIK, Potsdam", even when she chose GFZ's id again. No route still shows GFZ's details or who was there, except on submitted papers.
- **A name in a second script, or a hyphen, is enough to tell two authors apart.** "W. Wang (王伟) and W. Wang" (Wei and Wen) aren't expanded, and Wen's grant goes to "W.W.". Nor are "X.-M. Wang and X. Wang" (Xiao-Ming and Xiaoming).
- **Other fields can be blank to the eye.** A paper was submitted with the title U+200B, and with U+3164 as an institution's name and as an award number.
