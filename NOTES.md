# Notes

## Open questions
None.

## Rules that must always hold
1. If I strip a complete record and fill it again, I get the same record, with every entry as it
   was. A record is *complete* when filling has nothing to add to it.
2. What I wrote is never replaced, even if it's zero, false, null or empty.
3. A field that I left out gets its default, and the ordinary sections on the way to it are created.
   Filling adds nothing else. So an optional section isn't created just because its fields have
   defaults, and a `*` never invents an entry.
4. A default sees the final values of the fields that it depends on, in whatever order I declared
   them. Defaults that depend on each other in a circle are refused.
5. A value is marked as supplied exactly when I didn't write it.
6. What's stripped or saved has no value, null included, that filling would put back. The only
   exceptions are kept fields, and the sections and lists on the way to them.
7. If I save my own settings and load what was saved, I get the same settings, within the limits in
   README.md. Otherwise saving fails and says where.
8. Rules with `*` fill a record just as the winning rules would, written out for each entry that's
   there, in whatever order I declared them.
9. A kept field that the complete record has is always in what's stripped or saved, with the same
   value. In saving, the complete record is what the file would fill to if nothing were kept.
   Keeping a field changes nothing about filling or its marks.
10. `load_settings` never converts a default as if it were an old value, within the limits in
    README.md.

## Other rules

### Declaring
- A circle is judged on the rules alone, even if some record could break it. Every case of a choice
  counts, `a[0].b` counts as `a[].b`, and `port` could be one of the entries of `*.port`. A copy
  depends on all that's inside its source, and a condition doesn't.
- A refused circle has the paths as they were declared. It has one twice if it goes through that
  rule for two entries.
- A rule or a kept path that only looks mistaken is accepted. A misspelled source is just absent,
  `routes.tls` beside `routes[].port` creates `routes` as a section, and `routes.*.port` keeps
  nothing in a list.

### Filling and stripping
- A value of another shape than the rules expect, such as `"log": false` beside a rule for
  `log.level`, is left alone.
- A section's own default isn't merged into a stated section. Where it's used, it's filled in its
  turn, so a copied section gets the defaults of both places.
- An ordinary section is created even if none of its fields gets a value, or if the rule that it's
  on the way to loses its field. So `*.db.size` creates `test.db` beside `test.*.size`.
- A `*` covers each entry that's there, whether it was stated, created or supplied, and no item of a
  list. The section that holds the entries is created like any other.
- A case of a choice that gives nothing doesn't fall through to the next.
- Filling adds a field at the end of its section. `strip` keeps the order of the fields that remain,
  and `strip_settings` may not. Neither removes an item from a list.

### Numbers and text
- Stripping and saving compare values as they're written, so they keep 1.0 where the default is 1.
  That includes `constant(1.0)`, which is written as 1, and a decimal 1.50 whose default is 1.5.
- A number that JSON writes as text is text. `Value.of` and `constant` make text of an infinite
  float, NaN and any i128, so those meet no `at_least`.
- A number whose exponent has over 15 digits meets no `at_least`, and `equals` only its own
  spelling.
- `Value.parse`, `Value.of` and paths refuse half of a surrogate pair, such as a lone `\ud83d`.

### Loading
- The `path` of an unknown field is one that `get` accepts. The message has the same path, with `'`
  for `"`, up to a log line's 1,000 bytes. Any other failure from `decode` keeps std's path and
  message, which shows an entry's name as `*`.
- In a file with no old section, a supplied section is in today's version, whatever `stet_version`
  came with it. In an old file, one without today's is refused, even if it's only a constant.
- A rule for a stated section's `stet_version` counts as if the file had said it.
- `load_settings` reports a mistake in a value that the file states, such as a misspelled name, in
  place of `Unloadable` if the type's reader comes to that mistake before any other.

### Saving
- The `stet_version` of each section that has one is saved, even if all its fields are defaults,
  unless filling would put that version back.
- A section is left out if its default only differs by a null where the settings have a none, as a
  copy may, unless that null would change another setting. The sections that stay needn't be those
  that the file's author wrote.
- A field that `omits_defaults` leaves out is treated as a none is. Unless it's kept, it's saved
  only where filling would otherwise give it another value. Other defaults only see it if filling
  supplies it.
- Saving fails if a rule supplies a field that the type doesn't have, a none whose type doesn't read
  null as none, such as a `T??` or a `Value?`, or a none that JSON code written by hand leaves out.
  It also fails if a file would only load with a null that's there just to steer another default.
- If the type refuses what it wrote, the failure is a `json.Error`, which has a path too.
