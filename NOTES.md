# Notes

## Open questions about the spec
None.

## Rules that must always hold
1. A suggestion never overwrites a value that is already present, even if the document has changed
   since it was made.
2. Applying a suggestion loses nothing: the moved values arrive unchanged, and the rest stay put.
3. A moved value fits its destination: every pattern and every part that applies there, and the keys
   that they require of it.
4. Keys that belong under the same missing section get one shared suggestion.
5. Equally good destinations are all shown, with the same rank.
6. Only a count leaves suggestions out. It never splits a tie or a shared suggestion, and those that
   it keeps have the same rank, moves and lacking keys as without it.
7. Every unknown key is reported, and no other key is ever moved.
8. After lossy reading, a key that a skipped rule declares or requires is never called unknown.
9. No suggestion moves a document's top-level `"$schema"` string.
10. Applying the clear suggestions never creates a section that lacks a required key.
11. No line appears twice under one key, and the report shows every destination that the advice has
    for that key.
12. A printed location has no raw control or format character, and each quoted key in it reads back,
    as JSON, to the exact key.
13. Within the limit on merging, the order of parts or patterns never changes which keys are
    unknown, their destinations or their ranks, or what a count leaves out.
14. No pattern makes advice hang: for a given pattern, the time to match grows only in proportion to
    the text's length.

## Other rules

### Which keys are reported, and where they can go
- A known key whose value has the wrong type isn't reported, and nor is any key inside it or inside
  an unknown key.
- A key that slipped into a map or a needless wrapper gets no suggestion. In a map of records,
  `workers: {debug: true}` gets no advice. An unknown `settings: {debug: true}` is only reported.
- Null is a value that's present. YAML reads a heading with nothing under it as null, so keys that
  should have been indented under it get no suggestion. The advice names the null in their way.
- A key's value moves whole, and is never split up or merged into a section that's there. So a
  section with a mistake inside doesn't fit. `sever: {prot: 80}` gets no suggestion, and the advice
  says that it looks like `server`, but that its value doesn't fit there.
- Lists and their items are never created, and a key that leaves an item of a list or a map never
  enters another item.
- A place that's ruled out is an obstacle if it's the key's cheapest, either alone or with its
  neighbors. A section with a value in its way is weighed as if it were missing.
- A moved or renamed key goes last in its object. A section that a move leaves empty stays.

### Missing sections
- A key belongs under a missing section if that's one of its best destinations. Lesser choices are
  only shared by neighbors for which they have the same rank.
- Neighbors don't back each other up at different depths of a missing section. Beside `host`, which
  goes to `db.host`, `size` is still renamed to `sizes` ahead of `db.pool.size`.
- If keys want the same place in a missing section, or a key has a tie within it, there are several
  shared suggestions. Each destination is in at least one, but not every combination is listed.
- Within a missing section, a definition that can be reached in several ways is only suggested by
  the shortest ones. Sections with the same parts are one definition, whatever their order.
- An incomplete suggestion names the keys that it lacks by section, in the order that its moves
  create them, outer before inner, and then in the order of the parts and of their `required`. Each
  is named once, even if it's listed twice. A lacking section is named itself, and nothing inside
  it.
- The report spells out a shared suggestion under its first key. Each later key gets just its own
  destination, and the name of that first key.
- A count is of a key's suggestions, and so is `and 2 more`, though several of them may give the key
  the same line. A shared one counts for each of its keys.

### Reading a schema
- A `pattern` that isn't a string, or a `patternProperties` that isn't an object, is unsupported
  rather than malformed. Lossy reading skips a `pattern` beside a union, and keeps the union.
- An empty `allOf` asks for nothing.
- A nested `$id` isn't supported, and nor is any reference inside one, or inside draft 4's `id`.
- A schema may be refused if over 200 references, parts or unions lead one to the next, with no
  object or list between them.

### Skipped rules
- A skipped `if`, union, `patternProperties`, `unevaluatedProperties`, `dependencies` or
  `dependentSchemas` opens its own object, whatever it holds. The `additionalProperties` beside it
  is skipped too.
- A `required` under a `not` forbids its keys, so it opens nothing. `propertyNames` only declares
  keys if it lists them by `enum` or `const`.
- An object that a skipped rule opens isn't a record. A key that one of its parts forbids is not
  reported, but it still doesn't fit.
- What's malformed inside a skipped rule is no error, and a reference there that leads nowhere is
  one that can't be followed.
