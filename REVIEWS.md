# Reviews

## 2027-01-07, of 52cbf0b

### What was tried
All of it went through a caller that isn't committed. The first two found nothing.

- 12,000 random schemas and documents, with counts from 0 to 4. Moved values and `accepts` were
  checked by Python's `jsonschema`, and each advice was compared with the one without a count, and
  with the one for shuffled parts. Also 20,000 random patterns and sets of them, against Node's.
- Odd numbers and names, a count and a distance of 2^56, values nested 9,990 deep, edits applied to
  a changed document, wide schemas, long unions, and lists of up to 100,000 items.
- Lossy reading of keywords that declare keys, the limits on patterns, and the gaps listed below.

### Bugs

**1. In lossy reading, a valid key is called unknown, and a clear suggestion moves it away.** Read
this with `Schema.parse_lossy`, and ask for advice on `{"server": {"port": 443, "cert": "a.pem"}}`.

```json
{"properties": {"cert": {"type": "string"}, "server": {"properties": {"port": {"type": "integer"}}}},
 "if": {"required": ["server"]},
 "then": {"properties": {"server": {"properties": {"cert": {"type": "string"}}, "required": ["cert"]}}}}
```

- Right: no unknown keys. The document is valid, and the schema declares and requires `server.cert`.
  `parse_lossy` promises that "an object whose keys a skipped keyword might declare is taken to have
  no unknown ones", and rule 6 says that only unknown keys are moved. The advice is empty if the
  same `then` is written as an `allOf`, or if the condition is inside `server`.
- Seen: `unknown key server.cert` and `1. move server.cert to cert`, which is clear. Applying it, as
  README.md's example does, gives `{"server":{"port":443},"cert":"a.pem"}`. A validator rejects
  that, so a working file is broken with no warning. `accepts` refuses the first document, and
  accepts the second.
- It's the same when the inner key is declared by the outer object's `dependentSchemas`, an `anyOf`
  beside its `properties`, a `oneOf` of objects in a part, or an unsupported `patternProperties`.
  So it is with a reference to another file. For `{"server": {"port": 1, "tls": true}}`, this gives
  the clear `move server.port to port`, though base.json may well declare `server.port`:
  ```json
  {"allOf": [{"$ref": "base.json"}],
   "properties": {"port": {"type": "integer"}, "server": {"properties": {"tls": {"type": "boolean"}}}}}
  ```

**2. A schema with 12 patterns that can't overlap is refused, though 11 or 13 are read.** The schema
is `{"patternProperties": {…}}`, with the pattern `^[a-z0-9.-]{1,253}\.NAME$` for each of the names
production, staging, development, testing, preview, sandbox, canary, integration, nightly, release,
training and internal. Each has its own `{"properties": {…}}`, with the integers `opt0` to `opt19`.

- Right: it's read. README.md says that "any 12 patterns can name the keys of one object". No key
  can match two of these, and there are only 240 properties, against a limit on merging of a million.
- Seen: `Schema.of` fails with `the schema's keyword at patternProperties isn't supported`. It
  succeeds without the last pattern, and also with a 13th, for the name external.

### For the owner to decide
README.md or NOTES.md allows each of these, but they could hurt a user.

- **A count doesn't keep a tie short.** With `labels` in 1,000 sibling sections, `{"lables": "x"}`
  and a count of 3 give 1,000 suggestions, in a report of 68 KB. The ticket was written for such
  names. This is the first open question in NOTES.md, and its third also lets a key exceed its count.
- **A count can show fewer places than it asks for.** If `name` shares three suggestions that only
  differ in where `host` goes, a count of 3 gives `name` one line and `and 1 more`. Its second place
  is hidden.
- **A small document can take gigabytes, even with a count of 1.** Take 3,000 list items that each
  hold two records for a missing map, one with a name of its own and one named `common`. That's
  under 200 KB, and took 30 to 40 seconds and 4.8 GB, for a report of 360 MB or more.
- **A clear suggestion can change what a file means.** If a schema only lists `max_size`, then
  `{"min_size": 3}`, which a validator accepts, becomes `{"max_size": 3}`. And beside `host`, which
  goes to `db.host`, `size` is clearly renamed to `sizes`, and not moved to `db.pool.size`.
- **Lossy advice doesn't say that anything was skipped.** With `"multipleOf": 512` on `size`,
  renaming `szie: 3` is clear. With `"unevaluatedProperties": false`, which is meant to catch typos,
  `{"prot": 1}` gets empty advice, just as a correct file does.
- **Two common slips of indentation get no suggestion.** With `server` null and `port` beside it,
  there's only an obstacle. `workers: {debug: true}`, in a map of records, gets no advice at all.
- **An old suggestion can move a value that no longer fits.** One made for `{"prot": 1}` turns
  `{"prot": "x"}` into `{"port": "x"}`, where `port` is an integer.
