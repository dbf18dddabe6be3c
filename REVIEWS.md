# Reviews
The owner has settled questions 1 to 15 below. README.md and NOTES.md have the rules as they now stand.

## 2027-01-09, of 3149782
**No bug found.** All of this was tried on the built server:
- 100,000 random messages and screens, on 1,000 random brands, matched a separate model of README.md's rules. README.md's seven examples ran as shown.
- Plural forms matched ICU 78 for 119 tags and 343 numbers. Capitals and lengths matched it for every code point and 30,000 odd texts, in English and Turkish, with just enough space and with one too few.
- Odd ids, tags, numbers and JSON. Replies of 65,507 and 65,508 bytes. Forty callers at once, callers that had gone, IPv6, a restart, and a second server on the same port.
- Catalog files that were cut short, replaced while it ran, linked, nested or oddly named.
- Forty brands in thirty languages, with 5,000 keys, load in 3 s and peak at 800 MB. The slowest datagram took 0.44 s.

A sender on another machine wasn't tried, since this review kept to loopback.

### For the owner to decide
Each of these was seen, and follows the rules as they're written, but could hurt a reader. The worst come first.

1. **Should a bare `zh` later in a list count as asking for Simplified?** Browsers add the bare language to a list, as in `["zh-TW", "zh", "en"]`. That reader gets "帮助" for a key that `zh-Hant` lacks, where `zh-TW` alone gets English. With `one_language`, that one key turns the whole screen Simplified. The reply does say `other_language`.
2. **Should a brand's marks for a parent language beat the shared marks for a region?** The shared `es-MX` has a decimal point. A brand offers `es` and `es-MX`, and files `numbers` under `es`, with a decimal comma. A Mexican reader then gets 1.234 as "1,234 kg", which reads as a thousand times more. Nothing warns of that, nor of a `decimal` and a `group` that are the same mark.
3. **Should other regions imply a script?** A brand offers `sr-ME` and writes it in Latin letters, and the shared `sr` is Cyrillic. A screen with `one_language` has "Отвори Korpu" and "Pomoć", though rule 11 in NOTES.md says that scripts never mix. The other way round, `az-Latn-AZ` gets English from a brand that offers `az`.
4. **Is every `zh-` tag with three letters one language?** `zh-cmn` (Mandarin) gets `zh-yue` (Cantonese) wording, and `zh-cmn-TW` gets `zh-cmn-CN`'s Simplified. Both say only `related_language`.
5. **Should units and addresses be kept out of capitals?** "5 mW, 10 µg, 8 Mb" becomes "5 MW, 10 ΜG, 8 MB". In a Turkish text, the value `ali@mail.com` becomes "ALİ@MAİL.COM".
6. **Should a variety that the reader listed beat one that they didn't?** `["en-AU", "en-GB"]` gets "Color" from a brand that offers `en-US` and then `en-GB`.
7. **Should a parent's sentence follow the region's plural rule?** A `pt-PT` reader gets "0 ficheiro" from wording filed under `pt`, which has Brazil's rule.
8. **Should a message that shows nothing be refused?** `{name}` with an empty value is `ok`, with an empty text. A version or a term's form that's only a direction mark (U+200E or U+200F) loads, and `Open {@product.plain}` then shows as "Open ".

The owner has settled these already, and they're still so. A value's line breaks and direction overrides pass through. `--check` says nothing of an empty arm ("Przeniesiono  do kosza"), a gender spelled `Feminine` ("Niszczarka jest pusty") or a placeholder inside a term. A count of `2.0` takes "pliku". Any caller that's answered may ask for any brand.

## 2027-01-09, a second review, of 972f6eb
**No bug found.** This one looked where the review above didn't. All but the first were tried on the built server:
- Another machine, in a simulated network, with eight kinds of `--allow` and both an IPv4 and an IPv6 socket. It was answered just when it was listed. Badly written networks are refused. No real second machine was tried.
- Messages as translators and other tools write them: stray spaces, comments, ICU's quoting and `offset`, and nested plurals. Catalogs with `null` or the wrong type in each place, in UTF-16 or Latin-1, or mounted through links as Kubernetes does.
- `--check` against the server, on 1,000 random brands. Of 99,000 replies, 9,327 said `missing_term`, and `--check` had listed that brand and key each time.
- A million damaged requests, each followed by a good one. Every good one got the same reply, and memory stayed at 3 MB. The only JSON objects that got no reply repeated a name.
- A burst of 1,000 requests, which lost none (one of 5,000 lost a quarter), a pause of 35 s, and SIGTERM while loading and while flooded.
- 5,000 brands, a brand with 500 languages, and a select with 50,000 arms. Each is checked in under a second.

### For the owner to decide
Each of these was seen, and breaks no written rule. The worst come first, and the numbers go on from the list above.

9. **Should `--check` warn of a `one` arm that leaves out the count?** Russian `one {Удалить 1 файл?}` asks a reader to delete 1 file when there are 21. French `one {Un fichier}` is given for 0.
10. **Should it warn of `#` straight before a placeholder in a plural?** `{n, plural, one {…} other {Order #{order} has # items}}` gives "Order 24711 has 2 items" for order 4711. Outside a plural, the same words need no backslash.
11. **Should the server refuse a catalog that's replaced while it loads?** With a link to the catalog moved to a new release during the start, it served the old shared wording, 32 old brands and 8 new ones, and said nothing. Renaming the folder did much the same.
12. **Should README.md say that apostrophes aren't ICU's?** The syntax looks like ICU's, but `L''adresse de {x}`, as ICU tools write it, loads and gives "L''adresse de Ola".
13. **Should a repeated key be reported with its place?** The whole report is `brands/b.json: has a duplicate key in an object`, with no key or line, and the server won't start until it's found. A file that isn't UTF-8 gets no place either.
14. **Is a term that's `null` a mistake?** A brand's `"trash": null` loads as a term with no forms, and hides the shared one, so "Empty Trash" is refused as `missing_term`. `--check` does list it. A `null` form or message stops the server.
15. **Should a value have a limit of its own?** With example/, a screen of 100 messages in capitals that share a 58 KB value holds up the next caller for 0.3 s. With wording made for the purpose, which used the value 100 times across its versions, the request was stopped after 10 s and got no reply. The server carried on.
