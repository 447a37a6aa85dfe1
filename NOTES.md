# Notes

## Open questions
None.

## Rules that must always hold
1. If I strip a complete record and fill it again, I get the same record.
2. What I wrote is never replaced, even if it's zero, false, null or empty.
3. An optional section that I left out isn't created just because its fields have defaults.
4. A default sees the final values of the fields that it depends on, in whatever order I declared
   them. Defaults that depend on each other in a circle are refused.
5. A value is marked as supplied exactly when I didn't write it.
6. Stripping leaves no value that filling would put back, apart from kept fields and the sections
   and lists on the way to them.
7. A field that I left out gets its default, and the ordinary sections on the way to it are created.
   Filling adds nothing else.
8. If I save my own settings and load what was saved, I get the same settings, within the limits in
   README.md. Otherwise saving fails and says where.
9. What's saved of my own settings has no value, null included, that filling would put back, with
   the same exception as in 6.
10. Rules with `*` fill a record just as the winning rules would, written out for each entry that's
    there, in whatever order I declared them.
11. A `*` never invents an entry, and stripping and filling again never loses or changes one.
12. A kept field that the complete record has is always in what's stripped or saved, with the same
    value. In saving, the complete record is what the file would fill to if nothing were kept.
13. Declaring a field kept changes nothing about filling or its marks.
14. With no kept fields, stripping and saving give the shortest record, with no exception to 6 or 9.
15. `load_settings` never converts a default as if it were an old value, within the limits in
    README.md.

## Other rules
- An absent section is created for its fields' defaults, unless it's declared optional.
- Null is an explicit value. It's kept, as zero and false are, and doesn't ask for the default.
- A copy of an absent field is absent. No field is required, and a record is *complete* when filling
  has nothing to add to it.
- A circle of defaults is refused, even if some record could break it. That includes two fields that
  default to each other, and `hosts[].port` as a copy of `hosts[0].port`.
- A rule that only looks mistaken is accepted. A misspelled source is just absent, and `routes.tls`
  beside `routes[].port` creates `routes` as a section.
- A number that JSON writes as text is text. `Value.of` and `constant` make text of an infinite
  float, NaN and any i128, so those meet no `at_least`.
- The order of a section's fields isn't part of "the same record". Filling adds a field at the end
  of its section.
- A value of another shape than the rules expect, such as `"log": false` beside a rule for
  `log.level`, is left alone.
- A section's own default is used only if the section is absent. It isn't merged into a stated one.
- What a default supplies is filled in its turn, so a copied section gets the defaults of both
  places.
- An optional section does come with a default around it, if that's used and holds the section.
- An ordinary section is created even if none of its fields turns out to get a value.
- Cycles are judged on the rules alone. Every case of a choice counts, and `a[0].b` counts as
  `a[].b`. A copy depends on all that's inside its source, and a condition doesn't.
- A case of a choice that gives nothing doesn't fall through to the next.
- `strip` keeps the order of the fields that remain, and `strip_settings` may not. Neither removes an
  item from a list.
- Stripping compares numbers as they're written, so it keeps 1.0 where the default is 1. That
  includes `constant(1.0)`, since that float is written as 1.
- A number whose exponent has over 15 digits can't be compared by value. It meets no `at_least`,
  and `equals` only its own spelling.
- `Value.parse`, `Value.of` and `decode` have the JSON reader's limits, such as 100 levels of
  nesting, and fail beyond them.
- The `path` of an unknown field is one that `get` accepts. The message has the same path, with `'`
  for `"`, up to a log line's 1,000 bytes. Any other failure from `decode` keeps std's path and
  message, which shows an entry's name as `*`.
- `Value.parse`, `Value.of` and paths refuse half of a surrogate pair, such as a lone `\ud83d`,
  which a Text can't hold.
- In a file with no old section, a supplied section is in today's version, whatever `stet_version`
  came with it. In an old file, one without today's is refused, even if it's only a constant.
- A rule for a stated section's `stet_version` counts as if the file had said it.
- `load_settings` reports a mistake in a value that the file states, such as a misspelled name, in
  place of `Unloadable` if the type's reader comes to that mistake before any other.
- `strip_settings` writes the `stet_version` of each section that has one, even if all its fields
  are defaults, unless filling would put that version back.
- `strip_settings` fails if a rule supplies a field that the type doesn't have, or a none whose type
  doesn't read null as none, such as a `T??` or a `Value?`. So it does for a none that's left out by
  JSON code written by hand, which it can't see into.
- `strip_settings` fails with a `json.Error`, which has a path too, if the type refuses what it wrote.
- `strip_settings` leaves out a section whose default has a null where the settings have a none, as
  a copy of another section may. It keeps that section if the null would change another setting.
- A field that `omits_defaults` leaves out is treated as a none is. `strip_settings` saves its value
  only where filling would otherwise give it another, or where it's kept and filling gives it one.
- A field that JSON skips isn't part of "the same settings". `strip_settings` succeeds whatever it
  holds, and it loads as its type's default.
- A none isn't saved as null just to steer another field's default. If only a file with such a null
  would load, `strip_settings` fails.
- A `*` covers each entry that's there, whether it was stated, created or supplied, and no item of a
  list. The section that holds the entries is created like any other.
- Of the rules that match a field, the one with a name where their paths first differ wins. Only it
  counts, even if it gives nothing, as `optional` does.
- A section on the way to a rule's field is created only where no declared rule matches it. It's
  created even if that rule loses the field, so `*.db.size` creates `test.db` beside `test.*.size`.
- A source has to be the same as the rule's own path up to its last `*`. The path of an entry whose
  name is taken has to end in `*` too. A rule's path can't end in `*`, and a lookup can't have one.
- Rules with `*` are a circle exactly if their winners would be, written out for some names. So
  `*.port` can't be a copy of `port`, which could itself be an entry.
- A refused circle has the paths as they were declared. It has one twice if it goes through that rule
  for two entries.
- Stripping leaves an entry whose fields are all defaults as `{}`, unless filling would put the entry
  itself back or it has a kept field.
- A kept field that the complete record lacks keeps nothing, not even the sections on the way to it.
- A section or a list that stays for a kept field no longer takes its own default. So it also states
  whatever only that default would have given it. That includes a null for a none beside the kept
  field, so that the file fills to the same record with or without kept fields.
- Kept paths may repeat or overlap, and each counts. One that has an index or doesn't end in a name
  is refused as a rule's is, with `bad_target`.
