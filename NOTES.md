# Notes

## Open questions
The spec leaves these open. Each says what the program does for now.

- **Should an edit that became a blank be made again?** It isn't. On a bad network an office can
  also take a slow edit for an abandoned one, so an edit can become a blank though its author never
  crashed. The report shows what each blank was.
- **Which fixed order resolves a cycle?** The edits' numbers, and then Lisbon, Nairobi, Tokyo. So
  inside a cycle, another office's later edit can run before an earlier one.
- **Should a rename match only whole words?** It replaces the exact text wherever it appears in the
  strings that it names, since some languages put no spaces between words. So renaming "cart" also
  changes "cartoon".

## Rules that must always hold
1. An edit is settled the same way at every office: as itself, with one list of dependencies, or as
   a blank.
2. Of two conflicting edits that are both committed as themselves, at least one depends on the
   other. No edit lists one that it doesn't conflict with.
3. No office runs an edit twice, or before everything that it depends on, directly or indirectly,
   is committed there.
4. Conflicting edits run in the same order at every office.
5. Offices that have run the same edits have the same text.
6. An abandoned edit holds nobody up for good. Offices that are up and can reach a majority settle
   every edit that any of them has heard of.
