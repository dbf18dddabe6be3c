# Notes

## Rules that must always hold
1. One brand's private wording never appears in another's message, and no reply to one brand depends on another's file.
2. Plural forms follow the language of the text that was selected, and not the one that was asked for.
3. A message is never cut off and never longer than the space. It's a whole approved version, or it's refused.
4. A brand's term appears in the grammatical form that the sentence asks for, in that sentence's language. No other form stands in for it.
5. The reply names every fallback that was used, and none that wasn't.
6. A message is finished: no placeholder is left in it, and a caller's value is never read as wording.
7. Only this machine, which is 127.0.0.0/8 and ::1, and the networks given to `--allow` are answered, and every one of those is. A 6to4 or NAT64 address with 127.0.0.1 inside it isn't this machine.
8. Every reply that has wording repeats its request's id.
9. A tag's fallbacks come before its parents on the route, unless an earlier tag in the reader's list has already put a parent there.
10. A Chinese reader gets the other script only by listing it, or through the brand's `fallbacks` or its default, and the reply then says `other_language`. A bare `zh` after `zh-Hant`, or a variety of it, doesn't count as listing Simplified, and never changes a reader's wording.
11. A sentence in one script never takes a term filed under another, and a screen that's asked for in one language never mixes languages or scripts. Here and in rule 10, a script is the one that a tag names or implies, whatever letters the wording has.
12. Every rule for a message holds for a screen's entry. Unless the screen is in one language, each entry is just what its message would get alone. On any screen, one message's capitals never change another's entry.
13. A screen's reply has an entry for every message, in order, or has none. A reply that would outgrow a datagram, even through one message or its capitals, is refused whole as `reply_too_large`, and no entry has that reason.
14. Asking for capitals never changes the language that a message comes in.
15. A parent's number marks never beat those filed under a nearer tag.
16. No version or term's form that loads is blank, which is to have nothing but white space, control characters and Unicode's default ignorable code points. A placeholder isn't blank, though its value may be.

## Other rules
SPEC.md and README.md give the rest.

### Requests
- A request with an unknown member is refused. One that repeats a name isn't taken for JSON, and gets no reply.
- `values` may be `null`, in a request or in a screen's message, which is the same as leaving it out. `one_language` and `capitals` can't be `null`, and nor can a `key` or a `max_length` stand beside `messages` as `null`.
- A value's only limit is the datagram's, but a request that takes over 10 s is stopped, and gets no reply.
- A number is plain decimal digits, as a JSON number or a string, with no exponent, so `1e-07` is refused. Each side of its point is under 10^18, and it has at most 18 places. It's read as it was written and never rounded, so `2.0` gives "2,0 pliku" in Polish, though it matches `=2`.
- Brand names, keys and the names of values are compared exactly.

### Languages
- A language tag may be in any case, with `_` for `-`, and of up to 100 bytes as it's written.
- A tag's script is never dropped, so `sr-Latn` doesn't reach `sr` unless the brand's `fallbacks` say so. A script only counts if it comes straight after the language, so `zh-CN-Hant` is Simplified.
- A fallback's own `fallbacks` aren't followed. A parent that's listed as a fallback is tried where it's listed.
- A screen in one language names `screen_language` even if the earlier stop draws on the same parent, and would have given the same text.

### Wording
- Another language never stands in for a message that's too long. Only the shorter versions that are listed with the selected wording count as approved.
- A version needs the terms in all of its arms, whatever the values.
- Every version that has its terms is filled in, so a value that only a shorter version uses is needed even when the full one fits. Extra values are ignored.
- All of a term's forms come from one place. A gap in the brand's term isn't filled from the shared one. A term that's `null` has no forms, and still hides the shared one.
- A `select` matches exactly, so a gender spelled `Feminine` takes the arm for `other`. A `{placeholder}` inside a term is shown as it is, and so is a `#` outside a plural. `--check` warns of none of these.
- Numbers are written in ASCII digits, grouped in threes. There are no ordinals or dates, so a caller sends those as text.

### Mistakes in a catalog
- An unknown member is a mistake, and so is a link that leads out of the catalog's folder. Files in brands/ that don't end in `.json` are ignored.
- A repeated name, or a file that isn't UTF-8, is reported without its place.
- A fallback has to be one of the brand's languages. Wording in a brand's file that none of its languages could reach is a mistake.
- A version is blank if any mix of its arms is. An arm may be empty if there's other text beside it, as in `file{n, plural, one {} other {s}}`. So `Moved {n, plural, one {# file} other {}} to Trash` loads, and gives "Moved  to Trash".
- An `=` label is a mistake in a select, and so is an exact count that's too large to be a number.
