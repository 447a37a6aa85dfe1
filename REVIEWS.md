# Reviews

## 2027-01-06, at d9d0e4a (kept fields)

I found two bugs, both in how long `strip_settings` takes, and no wrong answer, lost data or panic.
Neither bug needs a kept field.

### What I tried
- 38,000 random sets of rules, kept paths and records, with `*`, `[]` and quoted names, against a
  model of my own. It checked what's filled and marked, and that what's stripped or saved has the
  kept fields, fills as it should and has no field to spare. All agreed.
- Saving with kept fields: tagged variants, `json.Unknown`, `RawJson`, floats, decimals, a list at
  the top, `omits_defaults` and `writes_null`. Ten bad kept paths were all refused.
- 100,000 items or entries with copied nulls, kept by one path, by overlapping ones and by 100,000.
  Keeping added at most 40% to the time of a save, and little or nothing to a strip.

### Bugs
1. **Saving 10,000 items takes over four minutes if their list is copied.** The rules are:
   `retry.limit` is 3, `routes[].retry` is a copy of `retry`, `staging` is a copy of `routes`, and
   `staging[].retry.limit` is 1. Fill and decode this file of 130 KB, and call `strip_settings`.
   ```text
   {"retry":{"limit":null},"routes":[{"retry":{}}, … 10,000 times]}

   data Settings is Json { retry: Retry, routes: List<Route>, staging: List<Route> }
   data Route { retry: Retry, mode: Text? }
   data Retry { limit: Int?, delay: Int? }
   ```
   - Right: the same file, in about a second. README.md says that saving 100,000 items takes up to
     3 s, and warns of a square only for thousands of rules. Here there are four.
   - Seen: the same file, after 264 s. `strip` takes 24 ms. 1,000 items take 2.6 s and 2,000 take
     9.4 s. Entries with `*` do likewise, with 3.2 s and 11.8 s.
2. **Saving many nones takes minutes if the default that they turn off is large.** The one rule is
   that `routes[].allow` is a copy of `allow`. Fill, decode and save this file of 3 MB.
   ```text
   {"allow":["customer-0.example.com", … 50,000 names],"routes":[{"allow":null}, … 100,000 times]}

   data Settings is Json { allow: List<Text>, routes: List<Route> }
   data Route { allow: List<Text>? }
   ```
   - Right: the same file, in about the 3 s that README.md gives. No route gets the list, so the
     complete record is no larger than the file.
   - Seen: the same file, after 151 s. `strip` takes 136 ms. With 10 names it takes 0.3 s, with 1,000
     it takes 2.5 s, and with 10,000 it takes 28 s.

### For the owner to decide
README.md and NOTES.md allow each of these, but they could hurt a user.

1. **Should a kept field be saved when `omits_defaults` leaves it out?** With `version: Int = 3`
   under `omits_defaults`, `keep("version")` and no rule for it, `{"version":3}` is saved as `{}`.
   The next release would take that file for a new one, which is the harm that the ticket is about.
2. **Should other defaults see a field that `omits_defaults` leaves out?** They don't, if it has no
   rule. If `port` and `admin` both default to 80 in the type, and `admin` is kept and is a copy of
   `port`, then `{"port":80}` is saved with neither. If `mode` defaults to "dev" in the type, and a
   map's `labels.pager` has a default in any other mode, `{"mode":"dev"}` loads but is `Unsavable`.
3. **May keeping a field pin the fields beside it?** If `backup` is a copy of `main`, keeping
   `backup.port` writes `backup.host` too. If the author then edits `main.host`, the backup silently
   keeps the old host. It's the same with the copied null in NOTES.md's open question.
4. **Should a kept path that looks mistaken be refused?** `keep("verison")` silently keeps nothing,
   and so do `routes.*.retry` and `routes.retry` where the rules say `routes[].retry.limit`.
5. **Should saving prefer the sections that the author wrote?** With the rules and `retry` of bug 1,
   `"routes":[{"retry":{}},{}]` is saved as `"routes":[{},{}],"staging":[{},{"retry":{"limit":null}}]`.
   That loads as the same settings, but it's longer, and a route that the author adds to the file
   no longer reaches `staging`.

## 2027-01-06, at 16ee3ed (the user's own types, refusals and large sets of rules)

I found four bugs, all in loading or saving the user's own type. I found no panic, and no wrong
answer from `Rules.new`, `fill` or `strip`.

### What I tried
- 40,000 random sets of rules against a model of my own, with odd names such as an empty one, a NUL
  and a byte-order mark, and conditions on -0 and 2^53 + 1. The 17,733 that were refused each named
  a real circle, in order. The rest filled as the model did and came back from stripping, and every
  path from `supplied` led to a supplied value.
- Loading and saving 32 kinds of field under `omits_defaults`, untagged and doubly tagged variants,
  flattened ones, `AsText`, `Deque`, `Set`, `removed` names and records that have a `version`.
- Broken JSON, repeated names, a million levels of nesting, and README.md's three printed examples
  from another project.
- Long choices, thousands of optional sections and named entries, a circle of 100,000 rules, and
  100,000 flattened or unknown members.

### Bugs
1. **A default is put through its type's `upgrade`, so 500 loads as 500,000.** Here `delay` has gone
   from seconds to milliseconds, as `stet doc HOW.migrate` says to do it. The one rule is
   `rule("retry", constant(Retry { delay: 500 }))`. Fill `{}`, and decode it as `Settings`.
   ```text
   data Settings { retry: Retry }
   Settings is Json { is_saved = true }
   data RetryV1 is Json { delay: u32 }
   data Retry { delay: Int }
   Retry is Json {
     version = 2
     fn upgrade(take old: RetryV1) -> Retry { Retry { delay: Int(old.delay) * 1000 } }
   }
   ```
   - Right: a delay of 500. A field that's left out gets its default (NOTES.md, rule 7), and this
     one was given as a value of today's type.
   - Seen: 500000, with no warning. `strip_settings` then writes that into the file, as
     `{"retry":{"stet_version":2,"delay":500000}}`. `rule("retry.delay", constant(500))` does the same.
2. **Saving silently loses an entry of a flattened map that has a field's name.** `version` is 3 and
   `*.port` is 80. Load `{"web":{}}`, add a service named "version" with the port 8080, and save.
   ```text
   data Settings is Json { version: Int, services: Flat<Map<Text, Service>> }
   data Service { port: Int }
   ```
   - Right: a failure that names `version`, since no file can bring these settings back (rule 8).
     README.md says that the check compares JSON, but it and NOTES.md excuse only a skipped field.
   - Seen: `strip_settings` succeeds with `{"web":{}}`, which loads without the new service.
3. **A file loads but can't be saved, if an entry has the name of another case's value.** The one
   rule is that `pools.*.timeout` is 30. Load `{"pools":{"large":{"timeout":null}}}`, and save it.
   ```text
   data Settings is Json { pools: Pools }
   type Pools = preset(Preset) | custom(Map<Text, Pool>)
   Pools is Json { tag = :untagged }
   type Preset = small | large
   data Pool { timeout: Int? }
   ```
   - Right: the same file, since a none stays none at any depth. An entry named "big" gives that.
   - Seen: `Unsavable`, with the path `pools.large.timeout`. A record's field can fail likewise: with
     `detailed(Sinks) | simple(Sink)`, where `Sinks` has a section `file` and `Sink` has a case
     `file`, a none in that section can't be saved. With the two cases in the other order, it can.
4. **A misspelled setting is reported on the wrong line.** This one is minor. The type has `host`,
   and line 3 of the file says `"hots": "a"`. Parse, fill and decode it, as README.md shows.
   - Right: line 3, or no line.
   - Seen: "line 1: hots isn't allowed here. Did you mean host?" An unknown name that's like no
     field gets only a place, as in "line 1: the name at column 2 isn't allowed here".

### For the owner to decide
1. **Should saving leave out a default that the type spells another way?** With `constant(1.5)` for
   a `Decimal(2)` and `constant("2027-01-01T00:00:00Z")` for a `Moment`, `{}` is loaded and saved as
   `{"price":1.50,"at":"2027-01-01T00:00:00.000Z"}`. NOTES.md allows that, but the author changed
   nothing, and their file no longer follows those defaults.
2. **Do thousands of cases or rules have to be fast on a long list?** README.md gives no cost for
   them. These times are for 100,000 items, and `strip` takes about as long as `fill`.
   - A `choose` with 250 cases fills in 0.8 s, and one with 10,000 in about 30 s.
   - 100 optional sections in each item, with ten defaults each, fill in 7 s, and 1,000 in 65 s.
     Only 100 of the items had such a section.
3. **May files come from strangers?** The cost of long names that README.md mentions lets a small
   file use up memory. With a default for `sites.*.routes[].ttl`, a file of 120 KB, whose one site
   has a name of 30 KB and 30,000 routes, took 1.7 GB to fill, strip and list the marks of.
