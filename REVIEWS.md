# Reviews

## 2027-01-06, at d9d0e4a (kept fields)

I found two bugs, both in how long `strip_settings` takes, and no wrong answer, lost data or panic.
Neither bug needs a kept field.

### What I tried
- 38,000 random sets of rules, kept paths and records, with `*`, `[]` and quoted names, against a
  model of my own. It checked what's filled and marked, and that what's stripped or saved has the
  kept fields, fills as it should and has no field to spare. All agreed.
- Saving with kept fields: tagged variants, `json.Unknown`, `RawJson`, floats, decimals, a list at
  the top, `omits_defaults` and `writes_null`. Ten bad kept paths were all refused.
- 100,000 items or entries with copied nulls, kept by one path, by overlapping ones and by 100,000.
  Keeping added at most 40% to the time of a save, and little or nothing to a strip.

### Bugs
1. **Saving 10,000 items takes over four minutes if their list is copied.** The rules are:
   `retry.limit` is 3, `routes[].retry` is a copy of `retry`, `staging` is a copy of `routes`, and
   `staging[].retry.limit` is 1. Fill and decode this file of 130 KB, and call `strip_settings`.
   ```text
   {"retry":{"limit":null},"routes":[{"retry":{}}, … 10,000 times]}

   data Settings is Json { retry: Retry, routes: List<Route>, staging: List<Route> }
   data Route { retry: Retry, mode: Text? }
   data Retry { limit: Int?, delay: Int? }
   ```
   - Right: the same file, in about a second. README.md says that saving 100,000 items takes up to
     3 s, and warns of a square only for thousands of rules. Here there are four.
   - Seen: the same file, after 264 s. `strip` takes 24 ms. 1,000 items take 2.6 s and 2,000 take
     9.4 s. Entries with `*` do likewise, with 3.2 s and 11.8 s.
2. **Saving many nones takes minutes if the default that they turn off is large.** The one rule is
   that `routes[].allow` is a copy of `allow`. Fill, decode and save this file of 3 MB.
   ```text
   {"allow":["customer-0.example.com", … 50,000 names],"routes":[{"allow":null}, … 100,000 times]}

   data Settings is Json { allow: List<Text>, routes: List<Route> }
   data Route { allow: List<Text>? }
   ```
   - Right: the same file, in about the 3 s that README.md gives. No route gets the list, so the
     complete record is no larger than the file.
   - Seen: the same file, after 151 s. `strip` takes 136 ms. With 10 names it takes 0.3 s, with 1,000
     it takes 2.5 s, and with 10,000 it takes 28 s.

### For the owner to decide
README.md and NOTES.md allow each of these, but they could hurt a user.

1. **Should a kept field be saved when `omits_defaults` leaves it out?** With `version: Int = 3`
   under `omits_defaults`, `keep("version")` and no rule for it, `{"version":3}` is saved as `{}`.
   The next release would take that file for a new one, which is the harm that the ticket is about.
2. **Should other defaults see a field that `omits_defaults` leaves out?** They don't, if it has no
   rule. If `port` and `admin` both default to 80 in the type, and `admin` is kept and is a copy of
   `port`, then `{"port":80}` is saved with neither. If `mode` defaults to "dev" in the type, and a
   map's `labels.pager` has a default in any other mode, `{"mode":"dev"}` loads but is `Unsavable`.
3. **May keeping a field pin the fields beside it?** If `backup` is a copy of `main`, keeping
   `backup.port` writes `backup.host` too. If the author then edits `main.host`, the backup silently
   keeps the old host. It's the same with the copied null in NOTES.md's open question.
4. **Should a kept path that looks mistaken be refused?** `keep("verison")` silently keeps nothing,
   and so do `routes.*.retry` and `routes.retry` where the rules say `routes[].retry.limit`.
5. **Should saving prefer the sections that the author wrote?** With the rules and `retry` of bug 1,
   `"routes":[{"retry":{}},{}]` is saved as `"routes":[{},{}],"staging":[{},{"retry":{"limit":null}}]`.
   That loads as the same settings, but it's longer, and a route that the author adds to the file
   no longer reaches `staging`.
