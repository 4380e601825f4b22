# Notes

## Open questions about the spec
- **Is `null` a value that's already present?** Taken as yes. YAML reads a heading with nothing
  under it as null, so keys that should have been indented under it get no suggestion. The advice
  names the null that's in their way.
- **Does a section fit if it has a mistake of its own inside?** Taken as no. `sever: {prot: 80}` gets
  no suggestion. The advice says that it looks like `server`, and that its value doesn't fit there.
- **Is a key unknown if the schema lists `properties` and says nothing of `additionalProperties`?**
  Taken as yes, though a validator would accept it, since that's where a mistake goes unnoticed.

## Rules that must always hold
1. A suggestion never overwrites a value that is already present, even if the document has changed
   since it was made.
2. Applying a suggestion loses nothing: the moved values arrive unchanged, and the rest stay put.
3. A moved value fits its destination.
4. Keys that belong under the same missing section get one shared suggestion.
5. Equally good destinations are all shown, with the same rank.
6. Every unknown key is reported, and no other key is ever moved.
