# Notes

## Open questions
1. **Should a town's word be refused if it has a space between a dash and a digit, as `- 1e etage` has?** It isn't, since only a dash straight before a digit is refused. The dash is then ordinary punctuation, so that word is `1e etage`. The alternative is to refuse those too, along with harmless ones like `2 - 3 hoog`.
2. **Should `1017 Am sterdam` be half a postcode and a town?** It isn't, despite rule 10. Four digits and two letters are a postcode, as the owner accepted for `3731 De Bilt`, which has the same form. The alternative is to find both doors if that postcode isn't registered, at the risk of dropping a typed postcode (rule 4).
3. **Does rule 12 reach a whole town's name that's also a suffix, or a longer street in another town?** I took it that it doesn't, since all other text was to keep its answer. So with the village of Een registered, `Kerkstraat 12, Een, 1017 GC` finds Amsterdam's 12-1, and the rules below for `12 Tweede Kerkstraat`, `Jol 12 3` and `12 huis` stand. The alternative is only to offer those doors.

## Rules that always hold
1. An address in its official spelling always resolves to itself.
2. Text that could mean two dwellings is never settled by a guess.
3. When the street and the postcode disagree, the reply says so.
4. Nothing that I send about my address is ignored to get a match, and one town's conventions never apply to another's doors.
5. Every door that I'm offered is in the register, and a list that was cut short says so.
6. No datagram stops the server, or makes it flood a stranger on the internet.
7. Without a whole postcode, I'm only given a door as `found` if I named its street, its number and its town, and any half postcode that I typed is its own.
8. My correct address isn't turned away because I added the Netherlands to it, except where it could be a postcode or a province, as the rules below say.
9. No other country is taken for the Netherlands.
10. A space between the letters of my street or town doesn't turn my correct address away, except as question 2 says.
11. A shortened province, or a town's word for the basement, never gets me a neighbor's door, except as question 1 says.
12. I'm not given a door on another street or in another town because the name that I typed can also be read as something else, except where the rules below take a street's name for a town's, and as question 3 says.

## Other rules
- An official spelling wins over any other door that it could mean, but only as a whole line, letter for letter: `Kerkstraat 12-2, 1017 GC Amsterdam`. Beside a 12-II, any looser text lists both, even `1017GC 12-2`.
- If the register has one spelling twice, the server refuses to start, and names the line.
- A suffix that's complete as typed isn't taken to be missing something. So a registered 12 is found beside 12A, `12A` is 12A and not 12A-1, and `12 tweede etage` is 12-2 and not 12A-2. A 12A on another street, or across a town's border, is another house, so it's listed too. If 12 isn't registered, its doors are listed, even when there is only one.
- With a whole postcode, a misspelled street is a disagreement, and the reply offers the postcode's doors.
- In a block with two postcodes, a choice lists only the typed postcode's doors.
- A house letter and the ground floor don't combine where that floor has no suffix. So Utrecht's `12A begane grond` is `not_found`, with 12A nearby.
- Floors count the Dutch way, in English too: the first floor is above the ground floor.
- Case, accents, spacing and ordinary punctuation don't matter, nor do a suffix's leading zeros. So only the official spelling tells 12A, 12a and 12-A apart.
- Outside a name, words that are run together, as in `1017GCAmsterdam` and `beganegrond`, aren't understood. Nor are a postcode's letters typed apart, double quotes or invisible characters.
- A mark that could change the door matches nothing, as in `12½`, `12²`, `12''`, `12A '`, `12 (-1)`, `verd. -1` and `-1e etage`. A dash is taken for a minus sign only if it touches the number after it and not the word before it, and it follows a word or other punctuation, or leads to an ordinal or a word like `etage`. So `12 -1`, `12 -3A` and `etage-1` have plain dashes.
- Two numbers in a suffix never run together: `12-1-2` isn't 12-12 or 12-III. Nor is `12 I voor` 12-IV.
- A house letter can be typed against a Roman numeral, `bg`, a town's word or the addition itself, as in `12AII` and `12Abis`. No other word is cut in two, so `12 geen` isn't 12G-1.
- If a whole word names a floor (`III`, `bg`, or `et` in `et 2`) or is one of the town's words (`hs`), a door that's reached only by cutting a house letter off it is offered, and never found. So `12 III` lists 12I-2, even alone, and that door is a rival to any other.
- Other ways to write a floor can give a house letter. `24 b.g.` finds 24B-G, since it has the same words as `24 B-G`. `12 zw` finds 12Z-W unless the town lists `zw` among its words, and `12 XII` finds 12X-2, since Roman floors stop at X.
- A bare number is read both as written and as a floor. After a label, as in `app. 2`, it's only read as written.
- Naming a floor could mean any door on it, so `12 tweede etage` lists both 12-2 and 12-2A, where `12-2` finds the first. The same goes for 12-II and 12-IIA, or 12-H and 12-HA, and for a town's word for a floor, such as `boven`. But a suffix that the town lists as a floor of its own, like -IV or -BSA, is never a door on a shorter one.
- Names match through common abbreviations (`str.`, `ln`, `Burg.`, `2e` for `Tweede`). In a typed street, `pl` may stand for `plein`, `plaats` or `plantsoen`, and the usual rules decide among the doors of all those streets. `pln` is only `plein`, and so is `pl` in a town's name or in the register.
- Spaces and apostrophes between the letters of a street's or town's name don't matter, so `Burg wal` and `t' Hoogt` work. If the words could name two streets or towns, as `Burg wal` could Burgwal and Burgemeester Wal, the usual rules decide among the doors of both.
- An abbreviation may have a gap in it, but is only one if it ends at a gap. `Burg.`, `St.`, `Tweede` and the like must begin at one too. So `Burgwal` isn't Burgemeester Wal, and `10e weg` isn't Tiendeweg. Where the register has a gap after such a word, it can be left out if the name's other words are as the register has them, so Tweede Lincoln Weg is `Tweede Lincolnweg`, but not `2e Lincolnweg`.
- With a whole postcode and no other street, a name that's both a town and a street is checked as the street, if that street is in one of the postcode's towns or has the door. So `Oosterblokker 12, 1696 AB` is a `street` disagreement, and doesn't find that postcode's Kerkweg 12.
- A street that's only part of a town's name, as Dam is of `A'dam`, is checked only if it has the door. That goes for `10A' Dam` too.
- A town's name that comes straight after the postcode and ends the address, apart from any country, is the town. It's never a `street` disagreement, but it can still find a door on the postcode's own street of that name.
- Doors of the postcode that fit such a name as a town and as a street are rivals. If the street is checked and only the town's fit, they're in a disagreement's `by_postcode`, and never found.
- Text can be read both as a door of the postcode and as a longer street that the postcode doesn't cover, as `12 Tweede Kerkstraat` can beside Kerkstraat 12-2. That's a `street` disagreement if the longer street is in one of the postcode's towns, or has the door. Otherwise the postcode's door is found.
- A door that's reached only by taking part of a longer street's name for its suffix is offered, and never found, if the postcode covers that street too. Without a whole postcode, the same goes if the town has it. So `16 Tweede Weteringdwarsstraat` only offers Weteringdwarsstraat 16-2, and `2e Weteringdwarsstraat` only offers 2E.
- A door that's reached only by taking part of a longer registered town's name for its number or suffix is offered, and never found, with or without a postcode. So `Zuiderdiep 12, 2e Valthermond` only offers Valthermond's 12-2, and `Zuiderdiep 2E, Valthermond` only offers 2E.
- If the rest of that name is the door's street, the door is still found if its own town was typed, or is the longer town. So `10A Dam, 1012 JS` finds Dam 10A in A'dam.
- A door that takes just its number from a longer street's name is found. So in a postcode or town with both Jol and Jol 12, `Jol 12 3` finds Jol 12-3 if the longer street has no 3.
- A suffix that's the whole name of a street isn't a longer street. So `1017GC 12 huis` finds 12-H in a town with a street called Huis, unless that has a 12.
- Words that aren't understood count as part of the street, the town or the suffix, by where they stand. A registered street among them is still checked against the postcode, as in `12 Prinsengracht, second floor`. Another country or a province after the town is a disagreement about the town, or without a whole postcode a town that the register lacks, unless `also_called` has that form.
- A street that isn't registered can't always be told from a number and its suffix. So `12 Molenhof, 1017GC`, `12 Nieuwe Kerkstraat, 1017GC` and `2e Molenhof 99, 1017GC` come back as `not_found`, and not as disagreements. The other way round, a suffix that isn't understood can be taken for a street, as in `1017GC 99 kamer 12`.
- Text with no postcode needs a registered street and a house number. The usual rules decide among that street's doors in the town, where doors with one street, number and town are one house, whatever their postcodes.
- With no town either, the doors that fit in any town are a choice, even if there's just one. Unfinished suffixes fit too, so `Kerkstraat 10` lists 10 and 10A.
- Four digits straight before a registered town may be half a postcode, unless they begin with 0. They're checked as if all the postcodes that begin so were one. They may also belong to the street, number or suffix, and doors that fit either way are rivals. If no door fits, they're half a postcode whenever that leaves a registered street and a house number, so `Kerkstraat, 1017 Amsterdam` asks for number 1017.
- Four digits and two letters that aren't a registered postcode may be a house number and the start of its suffix, if the text has no other postcode. If no door fits that way, they're a postcode. Unless the letters are the country, they're never anything else, so `Plein 1944 nr 3, Den Haag` and `Dorpsstraat 1, 3731 De Bilt` are answered as if 1944 NR and 3731 DE were their postcodes.
- When nothing fits text with no postcode, it's `no_postcode` without a registered street, `no_number` without a house number, and `unknown_street` if its town is registered and lacks the street. Otherwise it's `unknown_number` or `unknown_suffix`.
- The country counts once at the end of the text, and once as `NL` straight before the postcode, whole or half. Anywhere else, its words aren't understood.
- The country is a name, so `N.L.` is `NL`. The dash in `NL -1017 GC` isn't a minus sign.
- The country's words may also be in a street, a town, a suffix or a postcode, and doors that fit either way are rivals. So `1017GC 12 NL` lists both 12 and 12-NL. `1017GC 12 Holland` is a `street` disagreement if a street called Holland has a 12 in another postcode.
- If no door fits either way, those words are the country, unless they end a longer registered name, like Hoek van Holland, or a postcode. A last `NL` after any four digits counts as a postcode's, unless the digits end a registered name or only another postcode is registered.
- An `NL` that makes a registered postcode of the house number before it is only the country if the text has another registered postcode. So if 1500 NL is registered, `IJburglaan 1500, NL-1087 BS Amsterdam` works, but `IJburglaan 1500, NL-1087 Amsterdam` and `Amsterdam, IJburglaan 1500, NL` find nothing.
- `Noord`, `Zuid`, `North`, `South` or a lone `N` or `Z` makes a province of a last `Holland`, whatever the punctuation, unless it's needed to end a longer registered name. So `12-ZUID, Holland` and `22 N-Holland` find nothing, and `Velsen-Noord, Holland` works unless Velsen is registered too. A letter that touches a digit isn't lone, so `22N, Holland` is 22N.
- `NL` isn't the country before four digits that a door only fits as its number, or as part of its street or suffix. So `IJburglaan NL 1500, Amsterdam` finds nothing.
