# defaults

Programs want complete settings, and people want short files. With this package you declare
defaults, which may be constants, copies of other fields or choices that depend on them. Loading a
file fills in whatever it leaves out, and saving removes each value that loading would put back.

It's proved that stripping a complete record and filling it again gives the same record, that a
stated value is never replaced, and that an optional section isn't created for its fields' defaults.
Reading and writing your own type is only tested, though each save checks that it loads again. The
full lists are [at the end](#whats-proved). Read the [limits](#limits) before you rely on it.

## Load, change and save your settings

Add the package to your project with `stet add DIR local/defaults`, where DIR is this folder. Then
put this in a file such as example.stet, and run `stet run example.stet`.

```stet
import json { Json }
import local/defaults { Rules, Value, constant, copy_of, is_set, optional, rule, when }

data Settings is Json { port: Int, timeout: Int, tls: Tls?, routes: List<Route> }
data Tls { version: Text }
data Route { path: Text, timeout: Int? }

fn main() {
  rules = Rules.new([
    rule("port", when(is_set("tls"), constant(443), otherwise: constant(80))),
    rule("timeout", constant(30)),
    rule("routes[].timeout", copy_of("timeout")),
    optional("tls"),
    rule("tls.version", constant("1.3")),
  ])

  file = `{"routes":[{"path":"/"},{"path":"/feed"}]}`
  var settings = rules.load_settings<Settings>(Value.parse(file))
  Console.print(json.encode(settings))

  // Turn TLS on, and turn the feed's timeout off.
  settings.tls = Tls { version: "1.3" }
  settings.port = 443
  settings.routes[1].timeout = none
  Console.print(rules.strip_settings(settings).json())
}
```
```text
{"port":80,"timeout":30,"routes":[{"path":"/","timeout":30},{"path":"/feed","timeout":30}]}
{"tls":{},"routes":[{"path":"/"},{"path":"/feed","timeout":null}]}
```

The second line is the file to save. It has no port, since 443 is the default once TLS is on. For a
longer example, run `stet run demo/main.stet` in this folder.

Your type needs nothing beyond its `is Json`. Loading refuses an unknown field with a `json.Error`
that has its whole path, as in `"log.timeuot": isn't allowed here. Did you mean timeout?`

A none stays none, at any depth. It's saved as null where filling would otherwise give that field
something other than null, and is left out everywhere else. Other defaults see those nulls, as they
do any stated value. A null that your type writes by itself counts as stated too.

## Declaring defaults

Pass the rules to `Rules.new` in any order. It refuses two rules with one path, and defaults that
depend on themselves, and names the paths at fault.

| Rule | What it does |
|-|-|
| `rule(path, default)` | Gives a field a default. The sections on the way to it are created if they're absent, but lists never are. |
| `optional(path)` | Keeps a section absent if it's left out. If it's there, even as `{}`, it's filled. |

| Default | What the field gets |
|-|-|
| `constant(value)` | Anything that can be written as JSON. |
| `copy_of(path)` | The other field's value once that's filled, or nothing if it's absent. |
| `name_of(path)` | The name of the entry being filled, as text. The path ends in `*`, and begins the rule's own. |
| `when(condition, a, otherwise: b)` | One of two defaults. Without `otherwise`, nothing if the condition fails. |
| `choose(path, [(value, a), …], otherwise: b)` | The default of the first case that the other field equals. |

| Condition | It holds if the field |
|-|-|
| `is_set(path)` | is there, and isn't null. Zero and false are set. |
| `equals(path, value)` | is this text, number, Bool or null. 1 equals 1.0. |
| `at_least(path, number)` | is a number that's no less than this. |
| `has_items(path)` | is a list that isn't empty. |

To fall back when a source is absent, write `when(is_set("a"), copy_of("a"), otherwise:
constant(1))`.

A path always starts from the top of the record.

| Path | Meaning |
|-|-|
| `log.level` | A field in a section. |
| `routes[].timeout` | In a rule, that field of every item. In its default, that field of the item being filled. |
| `routes[0].timeout` | That field of one item. A default can read it, but it can't have a rule. |
| `services.*.port` | In a rule, that field of every entry. In its default, that field of the entry being filled. |
| `labels."app.kind"` | A name in JSON quotes, which it needs if it's empty or has a space, a control character or any of `.[]"*`. |

## Filling and stripping any JSON

You don't need a type of your own. A record is a `Value`, which holds any JSON.

```stet
rules = Rules.new([rule("timeout", constant(30)), rule("routes[].timeout", copy_of("timeout"))])
filled = rules.fill(Value.parse(`{"routes":[{},{"timeout":0}]}`))
Console.print(filled.record.json())
Console.print(filled.supplied().join(", "))
Console.print(rules.strip(filled.record).json())
```
```text
{"routes":[{"timeout":30},{"timeout":0}],"timeout":30}
routes[0].timeout, timeout
{"routes":[{},{"timeout":0}]}
```

| Call | What it returns |
|-|-|
| `rules.fill(record)` | A `Filled`, whose `record` is complete. |
| `filled.origin(path)` | `:stated`, `:supplied` or `:absent`. |
| `filled.supplied()` | The path of each value that was supplied. |
| `rules.strip(record)` | The shortest record that fills as this one does, and has the kept fields. It needn't be complete. |
| `value.get(path)` | The value at that path, or none. |

Neither `fill` nor `strip` can fail, and neither validates. Fields that have no rule pass through.

| To convert | In | Out |
|-|-|-|
| JSON text | `Value.parse(text)` | `value.json()` |
| Your own type | `Value.of(settings)` | `value.decode<Settings>()`, which also refuses an unknown field |
| A `json.Tree` | `Value.from_tree(tree)` | `value.tree()` |

## Named entries

A `*` in place of a name stands for every entry of a section, whatever the file's author called it.
It may come first, come several times and mix with `[]`, but it can't end a rule's path.

```stet
rules = Rules.new([
  rule("services.*.host", name_of("services.*")),
  rule("services.*.port", constant(80)),
  rule("services.db.port", constant(5432)),
])

filled = rules.fill(Value.parse(`{"services":{"web":{}}}`))
Console.print(filled.record.json())
Console.print(rules.strip(filled.record).json())
```
```text
{"services":{"web":{"host":"web","port":80},"db":{"host":"db","port":5432}}}
{"services":{"web":{}}}
```

- A `*` never creates an entry. A rule that names one does, unless that entry is optional.
- Where several rules match a field, compare their paths from the left. At the first difference, the
  name beats the `*`. Only the winner counts, even if it gives nothing, as `optional` does.
- In a copy or a condition, the path up to a `*` must be the same as the rule's own.
- Rules are refused as a circle if their winners would be one for any names of entries. So
  `profiles.*.region` may copy `profiles.default.region` only if that has a rule of its own.
- Marks and errors give an entry's real name. `origin` and `get` refuse a `*`, and a quoted `"*"` is
  an ordinary name.

## Kept fields

Some fields should be in the file even when they're at their default, such as a `version`. Pass
those to `Rules.new` in a second list.

```stet
declared = [
  rule("version", constant(3)),
  rule("log.level", constant("warn")),
  rule("log.size", constant(9)),
]

rules = Rules.new(declared, [keep("version"), keep("log.level"), keep("owner")])
Console.print(rules.strip(Value.parse(`{}`)).json())
```
```text
{"version":3,"log":{"level":"warn"}}
```

- `strip` and `strip_settings` write a kept field with the value that it has in the complete record,
  even if nobody stated it. A section or a list is kept with all that it holds.
- The sections and lists on the way to it stay too. One that stays no longer takes its own default,
  so it also states whatever only that default would have given it.
- If the complete record doesn't have the field, nothing is written for it, nor for the sections on
  the way to it. Filling and its marks are the same whatever is kept.
- A path is written as a rule's is, and refused where a rule's would be: with `BadPath` by `keep`,
  or with `bad_target` by `Rules.new`. The field needn't have a rule. Paths may repeat or overlap,
  and each counts, so a name doesn't beat a `*` here.
- In saving, the complete record is the one that the file would fill to if nothing were kept, and
  the file still fills to that. So a kept none that gets no default is left out. A null that a
  default gives to a none is saved if it's kept, or if it came with a section that now has to stay.
- **A kept field that `omits_defaults` leaves out is saved only if a rule gives it a value.** So to
  keep `version: Int = 3` in such a type, declare `rule("version", constant(3))` as well.

## Old versions

A type that says `is_saved` may convert the old versions of its sections (`stet doc HOW.migrate`).
A stated section with no `stet_version` is version 1, and that includes the whole file. Write your
defaults for today's version. `load_settings` converts only what a file states in an old version.

## Limits

### Loading

- **Don't load a type that has versions in two steps,** as
  `rules.fill(file).record.decode<Settings>()`. A section that filling supplies is then read as
  version 1, so a default of 500 ms can silently load as 500,000. For a type with no versions, both
  ways give the same answer.
- **An old file may not load.** If a supplied value in it would be converted too, the call fails
  with `Unloadable`, whose `path` is that value's. So such a file has to state each field that has a
  default in its old sections, and any section with versions that would otherwise be supplied.
- If it states that section as just `{"stet_version":2}`, in today's version, the section takes its
  fields' defaults, but not its own. So if `backup` is only a copy of `retry`, the file has to state
  the fields of `backup` too.
- Rules see the file before it's converted. So a condition on an old value, or a copy of one in a
  field that isn't converted, has the old unit.
- `load_settings` can't see into JSON code that's written by hand, which may still convert a
  default.
- An error from `load_settings` or `decode` has no line, column or offset, since a `Value` doesn't
  keep the file's text.

### Saving

- **Don't save with `rules.strip(Value.of(settings))`.** `Value.of` leaves out a none, so filling
  gives it its default. That suits a type that holds sparse input, but turns "off" into the default.
- **An entry of a flattened map is lost, with no failure, if it has a field's name,** such as a
  service named "version" beside a field `version`. JSON doesn't write it, nor one that's named as a
  tag, a `removed` field or `stet_version`. Rule such names out in the key's type, as in
  `Text where it != "version"`, or load what's about to be saved and compare it with `==`.
- A field that your type's JSON skips is lost with no failure too, and loads as the type's default.
- Some settings can't be saved, such as a map without a key that a rule supplies. The call then
  fails with `Unsavable`, whose `path` is that of a field at fault.

### Any record

- Stripping and filling again can change the order of a section's fields, which `==` ignores. Data
  whose order matters belongs in a list.
- `Value.parse`, `Value.of` and `decode` fail beyond the JSON reader's limits, such as 100 levels of
  nesting. Any call panics if a record or a default is nested so deeply that the stack runs out.
- `Rules.new` panics if the rules have over 2^30 dependencies.

### Time and memory

With a few rules, filling or stripping 100,000 list items or entries takes under a second, and so
does a chain of as many copies. Saving takes up to about 3 s for the items and 5 s for the entries,
even if their list is copied. Keeping a field of each costs about what stripping it does, whether by
one path or by 100,000, and saving then strips once more. These cost more:

- **Filling costs the number of items times their rules, or times the cases of a choice.** On
  100,000 items, 1,000 rules take about 4 s, even if they're for optional sections that aren't
  there. So does a `choose` that has to try 250 numbers, and 10,000 take 3 minutes. Stripping takes
  about as long.
- Filling copies an entry's name for each field that a rule supplies inside it. A name of 10 KB
  around a list of 100,000 items needs 1 GB, so a small file from a stranger can use up memory.
- Saving has to fill again to find out whether it can leave out a section that has a none and a
  default of its own. If 2,000 separate rules each have such a section that has to stay, it takes
  3 s, and that grows with the square. A list that's copied into the items of its own copy may be
  filled again for each of those items.
- `Rules.new` writes each `*` out for the names that other paths have there, and several `*`
  multiply. 300 rules like `test.*.size` beside 300 like `*.db.size` take 0.6 s. 14 rules that each
  name a different one of 14 levels take 0.9 s, and that more than doubles with each level.

## What's proved

These hold for all records and all rules, with or without `*` or kept fields (proved.stet). "The
same" means that every path has the same value. A field's default is that of the rule that wins it.
A section is optional where `optional` wins, and ordinary if it's on the way to a rule's field and
has no rule of its own.

- Stripping a complete record and filling it again gives the same record. Stripping any other
  record doesn't change what it fills to.
- What's stripped or saved has only the values that it needs in order to fill as it does, and to
  hold the kept fields.
- A kept field has the same value in what's stripped or saved as in the complete record, and is
  absent if it's absent there. What's saved fills to the same record whether or not fields are kept.
- Declaring fields kept changes neither the filled record nor its marks.
- Filling never replaces a stated value. A scalar is unchanged, a list keeps its size, and a section
  keeps its fields.
- A field that's left out of a section gets its default, with all that the default holds. That's
  worked out from the filled record, so from the final values of the fields that it depends on. The
  section may have been stated, created or supplied. A field isn't left out if it came with the
  default of something around it.
- An ordinary section that's left out is created, so `log.level` is filled from `{}`.
- An optional section that you didn't state is there only if a section or list around it took a
  default that holds that very section.
- Filling invents nothing. Each value that it adds is what a declared default has there, or an
  ordinary section. Filling a second time adds nothing.
- A `*` invents no entry. One that you didn't state is there only if a rule has its name, or it came
  with the default of something around it.
- If the same rules are accepted in two orders, they fill a record the same way. So do two sets of
  rules whose defaults and ordinary sections differ only inside sections that the filled record
  doesn't have.
- `origin` says `:stated` exactly for what was stated, and `:supplied` for the rest of the record.
  `supplied` lists the path of each such supplied value once, in the record's order, and no other.
- `Rules.new` refuses each of these, and accepts anything else unless it reports a cycle:
  - winning rules that depend on each other in a circle, for some names of entries
  - two rules with one path
  - a rule's path or a kept path that has an index, or doesn't end in a name
  - a default that reads through a `[]` or a `*` that its own field isn't inside
  - a `name_of` whose path doesn't end in `*`
- In the package's own code, every index is in range and every loop ends.

The proofs about saving cover only calls that succeed, and there the complete record is the one that
the saved file fills to. It can lack a field that your type's JSON leaves out, even a kept one, and
a shorter file may load as the same settings. That the file loads as your settings isn't proved, but
it's checked on every call: `strip_settings` fills and decodes what it's about to return, and fails
unless that's written as the same JSON as your settings are.

The proofs start from a `Value` and from rules whose paths have been parsed. They assume the claims
of std and of the graph and scan packages, and say nothing about a call that panics.

## What's only tested

These have tests, but no proof.

- That `Rules.new` reports a cycle only if there is one, and which paths a refusal names.
- Parsing paths, and so that a path from `supplied` leads back to its value.
- Converting to and from JSON, and the functions that build rules, such as `optional` and `choose`.
- How a condition compares scalars, and that `==` agrees with "the same" above.
- That rules with `*`, written out by hand for a record's entries, are accepted and fill it alike.
- The order of a section's fields after filling and stripping.
- What `load_settings` converts, when it refuses a file, and which path it names.
- That a failure names an unknown field by its whole path, and gives no line.
- Which nones `strip_settings` saves as null, when it fails, and which path it names.
- That it leaves out a section whose default only differs by a null for a none.
- That keeping fields doesn't make it fail.

Random rules (tests/samples.tests) and records are compared with a plain model (tests/model.tests).
The scripts in test/ time up to 100,000 items, entries or rules, and fail if a job takes longer than
its limit of 10, 15 or 30 s. `stet test --scripts` runs the tests and scripts, and `stet prove`
checks the proofs.
