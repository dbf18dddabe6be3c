# Notes

## Open questions about the spec
- **Who may ask for a brand's wording?** The spec names no callers but the agency's own services, so any caller that the server answers may ask for any brand. If a brand's own staff are ever to call it, each brand needs a credential.
- **What is the space measured in?** Characters as a reader counts them (grapheme clusters), and not bytes, columns or pixels.
- **Which wins, the reader's language or the brand's voice?** The language. Shared Polish wording is used before the brand's own English, and the reply says so.
- **May another language stand in for a message that's too long?** No. Only the shorter versions that are listed with the selected wording count as approved.

## Rules that must always hold
1. One brand's private wording never appears in another's message, and no reply to one brand depends on another's file.
2. Plural forms follow the language of the text that was selected, and not the one that was asked for.
3. A message is never cut off and never longer than the space. It's a whole approved version, or it's refused.
4. A brand's term appears in the grammatical form that the sentence asks for, in that sentence's language. No other form stands in for it.
5. The reply names every fallback that was used, and none that wasn't.
6. A message is finished: no placeholder is left in it, and a caller's value is never read as wording.
