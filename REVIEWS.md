# Reviews

## 2027-01-07, of 52cbf0b

### What was tried
All of it went through a caller that isn't committed. The first two found nothing.

- 12,000 random schemas and documents, with counts from 0 to 4. Moved values and `accepts` were
  checked by Python's `jsonschema`, and each advice was compared with the one without a count, and
  with the one for shuffled parts. Also 20,000 random patterns and sets of them, against Node's.
- Odd numbers and names, a count and a distance of 2^56, values nested 9,990 deep, edits applied to
  a changed document, wide schemas, long unions, and lists of up to 100,000 items.
- Lossy reading of keywords that declare keys, the limits on patterns, and the gaps listed below.

### Bugs

**1. In lossy reading, a valid key is called unknown, and a clear suggestion moves it away.** Read
this with `Schema.parse_lossy`, and ask for advice on `{"server": {"port": 443, "cert": "a.pem"}}`.

```json
{"properties": {"cert": {"type": "string"}, "server": {"properties": {"port": {"type": "integer"}}}},
 "if": {"required": ["server"]},
 "then": {"properties": {"server": {"properties": {"cert": {"type": "string"}}, "required": ["cert"]}}}}
```

- Right: no unknown keys. The document is valid, and the schema declares and requires `server.cert`.
  `parse_lossy` promises that "an object whose keys a skipped keyword might declare is taken to have
  no unknown ones", and rule 6 says that only unknown keys are moved. The advice is empty if the
  same `then` is written as an `allOf`, or if the condition is inside `server`.
- Seen: `unknown key server.cert` and `1. move server.cert to cert`, which is clear. Applying it, as
  README.md's example does, gives `{"server":{"port":443},"cert":"a.pem"}`. A validator rejects
  that, so a working file is broken with no warning. `accepts` refuses the first document, and
  accepts the second.
- It's the same when the inner key is declared by the outer object's `dependentSchemas`, an `anyOf`
  beside its `properties`, a `oneOf` of objects in a part, or an unsupported `patternProperties`.
  So it is with a reference to another file. For `{"server": {"port": 1, "tls": true}}`, this gives
  the clear `move server.port to port`, though base.json may well declare `server.port`:
  ```json
  {"allOf": [{"$ref": "base.json"}],
   "properties": {"port": {"type": "integer"}, "server": {"properties": {"tls": {"type": "boolean"}}}}}
  ```

**2. A schema with 12 patterns that can't overlap is refused, though 11 or 13 are read.** The schema
is `{"patternProperties": {…}}`, with the pattern `^[a-z0-9.-]{1,253}\.NAME$` for each of the names
production, staging, development, testing, preview, sandbox, canary, integration, nightly, release,
training and internal. Each has its own `{"properties": {…}}`, with the integers `opt0` to `opt19`.

- Right: it's read. README.md says that "any 12 patterns can name the keys of one object". No key
  can match two of these, and there are only 240 properties, against a limit on merging of a million.
- Seen: `Schema.of` fails with `the schema's keyword at patternProperties isn't supported`. It
  succeeds without the last pattern, and also with a 13th, for the name external.

### For the owner to decide
README.md or NOTES.md allows each of these, but they could hurt a user.

- **A count doesn't keep a tie short.** With `labels` in 1,000 sibling sections, `{"lables": "x"}`
  and a count of 3 give 1,000 suggestions, in a report of 68 KB. The ticket was written for such
  names. This is the first open question in NOTES.md, and its third also lets a key exceed its count.
- **A count can show fewer places than it asks for.** If `name` shares three suggestions that only
  differ in where `host` goes, a count of 3 gives `name` one line and `and 1 more`. Its second place
  is hidden.
- **A small document can take gigabytes, even with a count of 1.** Take 3,000 list items that each
  hold two records for a missing map, one with a name of its own and one named `common`. That's
  under 200 KB, and took 30 to 40 seconds and 4.8 GB, for a report of 360 MB or more.
- **A clear suggestion can change what a file means.** If a schema only lists `max_size`, then
  `{"min_size": 3}`, which a validator accepts, becomes `{"max_size": 3}`. And beside `host`, which
  goes to `db.host`, `size` is clearly renamed to `sizes`, and not moved to `db.pool.size`.
- **Lossy advice doesn't say that anything was skipped.** With `"multipleOf": 512` on `size`,
  renaming `szie: 3` is clear. With `"unevaluatedProperties": false`, which is meant to catch typos,
  `{"prot": 1}` gets empty advice, just as a correct file does.
- **Two common slips of indentation get no suggestion.** With `server` null and `port` beside it,
  there's only an obstacle. `workers: {debug: true}`, in a map of records, gets no advice at all.
- **An old suggestion can move a value that no longer fits.** One made for `{"prot": 1}` turns
  `{"prot": "x"}` into `{"port": "x"}`, where `port` is an integer.

## 2027-01-07, of 8345ee7

### What was tried
The review above mostly used random schemas, so this one used real ones and known answers. All of it
went through a caller that isn't committed. The code is the same, so the two bugs above are open
too.

- 2,262 published schemas, for CloudFormation, OpenAPI and JSON Schema itself, read both ways. None
  panicked or took over 10 ms. Lossy reading took all but three, and strict reading 671.
- 21,000 documents for the CloudFormation ones, either valid by Python's `jsonschema` or with one
  known slip: a typo, a level up or down, or a missing wrapper. Wherever the right place was
  offered, the clear suggestions restored the document (11,110) or left it alone (214). Another 727
  slips left a key that isn't called unknown, and weren't followed up. The 43 slips that were
  reported without their right place, and the 9 valid documents that `accepts` refused, come from
  the first two gaps below.
- `max_distance` from 0 to 1,000 on 179 of the largest. Raising it never lost a destination.
- Constants against odd numbers and deep values, skipped keywords that aren't thought to declare
  keys, and times as the schema and the document grow together.

### Bugs

**1. Lossy reading moves away a key that `dependentRequired` or `contains` requires.** Read this
with `Schema.parse_lossy`, and ask for advice on `{"tls": {"key": "k", "cert": "c"}}`.

```json
{"properties": {"cert": {"type": "string"},
  "tls": {"properties": {"key": {"type": "string"}}, "dependentRequired": {"key": ["cert"]}}}}
```

- Right: no unknown keys. The document is valid, and has to have `tls.cert`. A required key is known
  (NOTES.md), and an object has no unknown keys if a skipped keyword might declare some (README.md).
  The advice is empty if the same rule is spelled `dependencies`, as in draft 7.
- Seen: `unknown key tls.cert` and `1. move tls.cert to cert`, which is clear. Applying it gives
  `{"tls":{"key":"k"},"cert":"c"}`, which a validator rejects, so a working file is broken with no
  warning. Unlike in the earlier bug 1, the keyword is on the key's own object.
- It's the same with `contains`. For the valid `{"servers": [{"host": "a", "primary": true}]}`, this
  gives the clear `move servers[0].primary to primary`, and a validator rejects the result:
  ```json
  {"properties": {"primary": {"type": "boolean"}, "servers": {
    "items": {"properties": {"host": {"type": "string"}}},
    "contains": {"properties": {"primary": {"const": true}}, "required": ["primary"]}}}}
  ```

**2. One typo, repeated down a list, takes minutes because of sections that are out of reach.** In
this schema, `kind0` goes on to `kind1999`, each with an `opt` of its own number, for 170 KB in all.

```json
{"$defs": {"base": {"properties": {"labels":
   {"additionalProperties": {"type": "string", "pattern": "^[a-z0-9.-]{1,63}$"}}}}},
 "properties": {"hosts": {"items": {"$ref": "#/$defs/base"}},
   "jobs": {"items": {"properties": {
     "kind0": {"$ref": "#/$defs/base", "properties": {"opt0": {"type": "integer"}}}}}}}}
```

The document is `{"hosts": […]}`, with 10,000 copies of `{"lables": {…}}`, for 4 MB. Each has
`label0` to `label9`, all set to `"eu-west-1.prod.example.com"`.

- Right: 10,000 renames, in seconds at most. Each key has just one place, since the document has no
  `jobs`, and lists are never created. With no kinds, as many renames take 0.08 s. README.md's
  limits don't cover it: there's one unknown name and no rival, and it allows for 4,000 sections
  that extend one part.
- Seen: `advise` took 156 s, and just as long with `max_distance` 0 and a count of 1. With 200 kinds
  it took 15 s. The advice itself was right.

### For the owner to decide
README.md or NOTES.md allows each of these, but they could hurt a user.

- **Keywords beside a `$ref` apply even in draft 7, which says to ignore them.** If `server` is a
  `$ref` with `"additionalProperties": false` beside it, the valid `server.port` is unknown, and is
  clearly moved to a top-level `port`. Four of the published schemas refused valid documents because
  of other keywords beside a `$ref`.
- **Lossy reading never suggests a place inside a `oneOf` of objects, so a wrong place can be
  clear.** If `auth` takes either `token` or `user`, and `proxy` has a `user` too, then
  `{"auth": {}, "user": "u"}` becomes `{"auth": {}, "proxy": {"user": "u"}}`.
- **An editor's `"$schema"` line is an unknown key like any other.** If the schema has `db.schema`,
  then `"$schema": "./app.schema.json"` is clearly moved there, and becomes the database's schema.
- **Only a literal `false` closes an object.** With `additionalProperties` as a `$ref` to `false`,
  or in lossy reading as `{"not": {}}`, `{"prot": 1}` gets empty advice, though a validator rejects
  it.
