# Notes

## Open questions
- **Does the lead choose the whole order, or only its head?** SPEC.md says "who goes first". Here the lead gives the whole order, and a change of name moves nobody. An alphabetical tail would contradict "the earlier of their positions" whenever a merge changes a family name.
- **May a paper be submitted with confirmations missing?** Here it may not. The lead can take a silent author off the list.
- **What if both halves of a duplicate are on a submitted paper?** "Appears once" and "keep their credits" disagree. Here the paper keeps both entries, and the merged person's name correction changes both.
- **What if a correction makes a co-author's initials ambiguous on a submitted paper?** Here only the corrected name is expanded, because the co-author didn't ask for a change.

## Rules that must always hold
1. My affiliation marks point to my institutions, which are numbered from one in order of first appearance, with no gaps, repeats or unused entries.
2. After my duplicate is merged I appear once on each draft, in the earlier of my positions, and nobody else is lost or reordered.
3. No reader of a draft can mistake my initials for a co-author's.
4. Each of my grants is credited to me, and nobody else's is.
5. A submitted paper's credits never change, except for my own name when I ask.
6. No paper is submitted with my name on it until I've confirmed it.
7. Only I or the administrator edit my profile, only the lead orders or submits a paper, and only the administrator merges.
