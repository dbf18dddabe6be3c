# Reviews

## 2027-01-09, of 3149782
**No bug found.** All of this was tried on the built server:
- 100,000 random messages and screens, on 1,000 random brands, matched a separate model of README.md's rules. README.md's seven examples ran as shown.
- Plural forms matched ICU 78 for 119 tags and 343 numbers. Capitals and lengths matched it for every code point and 30,000 odd texts, in English and Turkish, with just enough space and with one too few.
- Odd ids, tags, numbers and JSON. Replies of 65,507 and 65,508 bytes. Forty callers at once, callers that had gone, IPv6, a restart, and a second server on the same port.
- Catalog files that were cut short, replaced while it ran, linked, nested or oddly named.
- Forty brands in thirty languages, with 5,000 keys, load in 3 s and peak at 800 MB. The slowest datagram took 0.44 s.

A sender on another machine wasn't tried, since this review kept to loopback.

### For the owner to decide
Each of these was seen, and follows the rules as they're written, but could hurt a reader. The worst come first.

1. **Should a bare `zh` later in a list count as asking for Simplified?** Browsers add the bare language to a list, as in `["zh-TW", "zh", "en"]`. That reader gets "帮助" for a key that `zh-Hant` lacks, where `zh-TW` alone gets English. With `one_language`, that one key turns the whole screen Simplified. The reply does say `other_language`.
2. **Should a brand's marks for a parent language beat the shared marks for a region?** The shared `es-MX` has a decimal point. A brand offers `es` and `es-MX`, and files `numbers` under `es`, with a decimal comma. A Mexican reader then gets 1.234 as "1,234 kg", which reads as a thousand times more. Nothing warns of that, nor of a `decimal` and a `group` that are the same mark.
3. **Should other regions imply a script?** A brand offers `sr-ME` and writes it in Latin letters, and the shared `sr` is Cyrillic. A screen with `one_language` has "Отвори Korpu" and "Pomoć", though rule 11 in NOTES.md says that scripts never mix. The other way round, `az-Latn-AZ` gets English from a brand that offers `az`.
4. **Is every `zh-` tag with three letters one language?** `zh-cmn` (Mandarin) gets `zh-yue` (Cantonese) wording, and `zh-cmn-TW` gets `zh-cmn-CN`'s Simplified. Both say only `related_language`.
5. **Should units and addresses be kept out of capitals?** "5 mW, 10 µg, 8 Mb" becomes "5 MW, 10 ΜG, 8 MB". In a Turkish text, the value `ali@mail.com` becomes "ALİ@MAİL.COM".
6. **Should a variety that the reader listed beat one that they didn't?** `["en-AU", "en-GB"]` gets "Color" from a brand that offers `en-US` and then `en-GB`.
7. **Should a parent's sentence follow the region's plural rule?** A `pt-PT` reader gets "0 ficheiro" from wording filed under `pt`, which has Brazil's rule.
8. **Should a message that shows nothing be refused?** `{name}` with an empty value is `ok`, with an empty text. A version or a term's form that's only a direction mark (U+200E or U+200F) loads, and `Open {@product.plain}` then shows as "Open ".

The owner has settled these already, and they're still so. A value's line breaks and direction overrides pass through. `--check` says nothing of an empty arm ("Przeniesiono  do kosza"), a gender spelled `Feminine` ("Niszczarka jest pusty") or a placeholder inside a term. A count of `2.0` takes "pliku". Any caller that's answered may ask for any brand.
