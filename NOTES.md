# Notes

## Open questions about the spec
- Should a `decimal` that a reader can't see, or can't tell from its `group`, be a mistake too? Only an empty one, or the very same text, is refused. So U+200F loads, and 1.234 then looks like "1234". A space beside a no-break space loads too.

## Rules that must always hold
1. One brand's private wording never appears in another's message, and no reply to one brand depends on another's file.
2. Plural forms follow the language of the text that was selected, and not the one that was asked for.
3. A message is never cut off and never longer than the space. It's a whole approved version, or it's refused.
4. A brand's term appears in the grammatical form that the sentence asks for, in that sentence's language. No other form stands in for it.
5. The reply names every fallback that was used, and none that wasn't.
6. A message is finished: no placeholder is left in it, and a caller's value is never read as wording.
7. Only this machine, which is 127.0.0.0/8 and ::1, and the networks given to `--allow` are answered, and every one of those is. A 6to4 or NAT64 address with 127.0.0.1 inside it isn't this machine.
8. A Chinese reader gets the other script only by listing it, or through the brand's `fallbacks` or its default, and the reply then says `other_language`. A sentence in one script never takes a term filed under the other. This goes by the script that a tag names or implies, and `zh-cmn-TW` implies none.
9. A tag's fallbacks come before its parents on the route, unless an earlier tag in the reader's list has already put a parent there.
10. Every reply that has wording repeats its request's id.
11. A screen that's asked for in one language never mixes languages or scripts. This goes by the script that a tag names or implies, so Latin letters under `sr-ME` may stand beside Cyrillic under `sr`.
12. On any other screen, each entry is just what its message would get alone, whatever else is on the screen.
13. A screen's reply has an entry for every message, in order, or has none.
14. Every rule for a message holds for an entry.
15. A message that would be `reply_too_large` alone refuses its whole screen, and no entry has that reason.
16. A message that doesn't ask for capitals gets the same answer whether or not others on its screen do. The one limit is rule 13: capitals can take more bytes, and a screen that they push past a datagram is refused whole.
17. Asking for capitals never changes the language that a message comes in.
18. A parent's number marks never beat those filed under a nearer tag.
19. A bare `zh` after `zh-Hant`, or a variety of it, never changes a reader's wording. It doesn't count as listing Simplified.
20. No version or term's form that loads is invisible, which is to have nothing but white space, control characters and Unicode's default ignorable code points. A placeholder counts as visible, though its value may not be.

## Other rules
- There are no credentials. Any caller that the server answers may ask for any brand.
- Space is measured in characters as a reader counts them (grapheme clusters), and not in bytes, columns or pixels.
- A message in capitals is measured in capitals, so "Schließen" needs 10 characters. It may then take a shorter version, which the reply names, or be `too_long`, with a `shortest` that would do for capitals.
- Capitals follow Unicode's full upper-case mapping, but for `i`, which becomes `İ` in a text whose tag begins with the subtag `tr` or `az`, whatever its script or region. That covers the text's terms and values, so "iFir" is "İFİR" in a Turkish sentence.
- A value isn't screened, so it may have line breaks, direction marks or thousands of accents on one letter. Its only limit is the datagram's, but a request that takes over 10 s is stopped, and gets no reply.
- The reader's language comes before the brand's voice. Shared Polish wording is used before the brand's own English, and the reply says so.
- Another language never stands in for a message that's too long. Only the shorter versions that are listed with the selected wording count as approved.
- A language tag may be in any case, with `_` for `-`, and of up to 100 bytes as it's written. Brand names, keys and the names of values are compared exactly.
- A tag's script is never dropped, so `sr-Latn` doesn't reach `sr` unless the brand's `fallbacks` say so. A script only counts if it comes straight after the language, so `zh-CN-Hant` is Simplified.
- A fallback's own `fallbacks` aren't followed, and a fallback has to be one of the brand's languages. A parent that's listed as a fallback is tried where it's listed.
- A language that the brand doesn't offer is never used, even if there's shared wording in it. Wording in a brand's file that none of its languages could reach is a mistake.
- Any mistake in any file, including an unknown member, stops the server from starting. A repeated name, or a file that isn't UTF-8, is reported without its place. A missing term isn't a mistake. Files in brands/ that don't end in `.json` are ignored.
- A form of a term can't be blank, even on purpose, since it couldn't be told from one that isn't translated yet. A message can `select` on a fact about the term instead.
- A version can't be blank, whichever mix of its arms is taken. An arm may be empty if there's other text beside it, as in `file{n, plural, one {} other {s}}`. So `Moved {n, plural, one {# file} other {}} to Trash` loads, and gives "Moved  to Trash".
- `--check` doesn't warn of wording that's allowed. A gender spelled `Feminine` takes the arm for `other`, a `{placeholder}` inside a term is shown as it is, and so is a `#` outside a plural.
- All of a term's forms come from one place. A gap in the brand's term isn't filled from the shared one. A term that's `null` has no forms, and still hides the shared one.
- A version needs the terms in all of its arms, whatever the values. If the full version lacks one, the whole wording is passed over.
- Every version that has its terms is filled in, so a value that only a shorter version uses is needed even when the full one fits. Extra values are ignored.
- A number is plain decimal digits, as a JSON number or a string, with no exponent, so `1e-07` is refused. Each side of its point is under 10^18, and it has at most 18 places. It's read as it was written and never rounded, so `2.0` gives "2,0 pliku" in Polish, though it matches `=2`.
- Numbers are written in ASCII digits, grouped in threes. There are no ordinals or dates, so a caller sends those as text.
- An `=` label is a mistake in a select, and so is an exact count that's too large to be a number.
- A link that leads out of the catalog's folder stops the server from starting.
- A screen in one language names `screen_language` whenever an earlier stop has the key, even if both stops draw on the same parent and the text comes out the same.
- `values` may be `null`, in a request or in a screen's message, which is the same as leaving it out. `one_language` and `capitals` can't be `null`, and nor can a `key` or a `max_length` stand beside `messages` as `null`.
- A request with an unknown member is refused. One that repeats a name isn't taken for JSON, and gets no reply.
