# Notes

## Open questions about the spec
- Does a skipped rule that names no key "require some"? `minProperties` is taken to do so only if
  it asks for more keys than the object declares, since a typo under the common `"minProperties": 1`
  would otherwise go unreported. So moving a key out can still leave an object with too few, as it
  can make two items equal under `uniqueItems`.

## Rules that must always hold
1. A suggestion never overwrites a value that is already present, even if the document has changed
   since it was made.
2. Applying a suggestion loses nothing: the moved values arrive unchanged, and the rest stay put.
3. A moved value fits its destination: every pattern and every part that applies there.
4. Keys that belong under the same missing section get one shared suggestion.
5. Equally good destinations are all shown, with the same rank. A count never cuts a tie.
6. Every unknown key is reported, and no other key is ever moved.
7. Applying the clear suggestions never creates a section that lacks a required key.
8. No line appears twice under one key, and the report shows every destination that the advice has
   for that key.
9. A printed location has no raw control or format character, and each quoted key in it reads back,
   as JSON, to the exact key.
10. Within the limit on merging, the order of parts or patterns never changes which keys are
    unknown, their destinations or their ranks, or what a count leaves out.
11. No pattern makes advice hang: for a given pattern, the time to match grows only in proportion to
    the text's length.
12. Without a count, nothing is left out.
13. A suggestion that's kept has the same rank, moves and lacking keys as it has without a count. A
    shared one stays whole for all its keys.
14. After lossy reading, a key that a skipped rule declares or requires is never called unknown, and
    never moved.
15. No suggestion moves a document's top-level `"$schema"` string.

## Other rules
- Null is a value that's present. YAML reads a heading with nothing under it as null, so keys that
  should have been indented under it get no suggestion. The advice names the null in their way.
- A section with a mistake inside doesn't fit. `sever: {prot: 80}` gets no suggestion. The advice
  says that it looks like `server`, and that its value doesn't fit there.
- An object with `properties` or `patternProperties` is closed by default, though a validator would
  accept other keys. It's closed as a whole, so a part that only says `"type": "object"` doesn't
  open it.
- An explicit `additionalProperties` applies to every key that its own part doesn't declare by name
  or pattern. If it's false, such a key is unknown, and is never a destination or an obstacle.
  Otherwise it opens the object.
- A key that several parts or patterns declare is one destination, and their schemas are its parts.
- A key that's only known by pattern is an entry of a map. One that's in `required` is known by
  name.
- An unknown key can become an entry if its own name matches, and its value is a nonempty record
  that fits. A record is a closed object with `properties`. No name is made up or changed to suit a
  pattern.
- An object that a skipped rule opens isn't a record. A key that one of its parts forbids is not
  reported, but it still doesn't fit.
- A skipped `if`, union, `patternProperties`, `unevaluatedProperties`, `dependencies` or
  `dependentSchemas` opens its own object, whatever it holds. The `additionalProperties` beside it
  is skipped too.
- A `required` under a `not` forbids its keys, so it opens nothing. `propertyNames` only declares
  keys if it lists them by `enum` or `const`.
- What's malformed inside a skipped rule is no error, and a reference there that leads nowhere is
  one that can't be followed.
- A key that slipped into a map or a needless wrapper gets no suggestion. In a map of records,
  `workers: {debug: true}` gets no advice. An unknown `settings: {debug: true}` is only reported.
- Neighbors don't back each other up at different depths of a missing section. Beside `host`, which
  goes to `db.host`, `size` is still renamed to `sizes` ahead of `db.pool.size`.
- A count is of a key's suggestions, and so is `and 2 more`, though several of them may give the key
  the same line. A shared one counts for each of its keys.
- A known key whose value has the wrong type isn't reported, and nor is any key inside it or inside
  an unknown key. In a map every name is known.
- A key's value moves whole. It's never merged into a section that's there, or split up.
- A key belongs under a missing section if that's one of its best destinations. Lesser choices are
  only shared by neighbors for which they have the same rank.
- If keys want the same place in a missing section, or a key has a tie within it, there are several
  shared suggestions. Each destination is in at least one, but not every combination is listed.
- The report spells out a shared suggestion under its first key. Each later key gets just its own
  destination, and the name of that first key.
- A place that's ruled out is an obstacle if it's the key's cheapest, either alone or with its
  neighbors. A section with a value in its way is weighed as if it were missing.
- A moved value has to have the keys that the schema requires of it. Its fit is checked when the
  advice is given, and not again when it's applied.
- An incomplete suggestion names the keys that it lacks by section, in the order that its moves
  create them, outer before inner, and then in the order of the parts and of their `required`. Each
  is named once, even if it's listed twice. A lacking section is named itself, and nothing inside
  it.
- Lists and their items are never created, and a key that leaves an item of a list or a map never
  enters another item.
- Within a missing section, a definition that can be reached in several ways is only suggested by
  the shortest ones. Sections with the same parts are one definition, whatever their order.
- A moved or renamed key goes last in its object. A section that a move leaves empty stays.
- A `pattern` that isn't a string, or a `patternProperties` that isn't an object, is unsupported
  rather than malformed. Lossy reading skips a `pattern` beside a union, and keeps the union.
- An empty `allOf` asks for nothing.
- Variation selectors and fillers print raw.
- A nested `$id` isn't supported, and nor is any reference inside one, or inside draft 4's `id`.
- A schema may be refused if over 200 references, parts or unions lead one to the next, with no
  object or list between them.
