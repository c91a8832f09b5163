# Notes

## Open questions
1. **What wins when an official spelling could also mean another door?** A building can have both 12-2 and 12-II. The official spelling wins, but only as a whole line, letter for letter: `Kerkstraat 12-2, 1017 GC Amsterdam`. Any looser text, even `1017GC 12-2`, lists both.
2. **Could a plain `12` mean 12A?** Not if 12 is itself registered: a suffix that is complete as typed isn't taken to be missing something. Likewise `12A` is 12A and not 12A-1, and `12 tweede etage` is 12-2 and not 12A-2. A 12A across a town's border is another house, so it's listed too. If 12 isn't registered, its doors are listed, even when there is only one.
3. **Is a misspelled street a disagreement?** Yes, since mending it would be a guess. The reply offers the postcode's doors.
4. **What if the register has one spelling twice?** It couldn't resolve to both, so the server refuses to start, and names the line.
6. **In a block with two postcodes, is the typed one trusted?** Yes, if a door there fits. So in The Hague, `Laan 1-2` finds that postcode's 1B, on the second floor, even if the other has a 1-2. Likewise a choice lists only that postcode's doors. The alternative is a disagreement, which some correct addresses would get too.
9. **Is `12 -1` a basement?** No, it finds 12-1, as do `12 -1 hoog` and `12 etage-1`. The alternative is to turn away every badly spaced dash.
11. **Is Utrecht's `12A begane grond` 12A?** It's `not_found`, with 12A nearby, because in The Hague a letter is itself a floor. The towns file would have to say which kind of town it is.
12. **Can strangers reach the port?** Nothing limits a sender's pace. A crafted request takes 50 to 200 ms, so twenty a second would hold up every form.

## Rules that always hold
1. An address in its official spelling always resolves to itself.
2. Text that could mean two dwellings is never settled by a guess.
3. When the street and the postcode disagree, the reply says so.
4. Nothing that I send about my address is ignored to get a match, and one town's conventions never apply to another's doors.
5. Every door that I'm offered is in the register, and a list that was cut short says so.
6. No datagram stops the server, or makes it flood a stranger on the internet.

## Other rules
- Floors count the Dutch way, in English too: the first floor is above the ground floor.
- Case, accents, spacing and ordinary punctuation don't matter, nor do a suffix's leading zeros. So only the official spelling tells 12A, 12a and 12-A apart.
- Words that are run together, as in `1017GCAmsterdam` and `beganegrond`, aren't understood. Nor are a postcode's letters typed apart, double quotes or invisible characters.
- A mark that could change the door matches nothing, as in `12½`, `12²`, `12''`, `12A '`, `12 (-1)`, `verd. -1` and `-1e etage`. A dash is taken for a minus sign only if it touches the number after it and not the word before it, and it follows a word or other punctuation, or leads to an ordinal or a word like `etage`. So `12 -1`, `12 -3A` and `etage-1` have plain dashes.
- Two numbers in a suffix never run together: `12-1-2` isn't 12-12 or 12-III. Nor is `12 I voor` 12-IV.
- A house letter can be typed against a Roman numeral, `bg`, a town's word or the addition itself, as in `12AII` and `12Abis`. No other word is cut in two, so `12 geen` isn't 12G-1.
- If a whole word names a floor (`III`, `bg`, or `et` in `et 2`) or is one of the town's words (`hs`), a door that's reached only by cutting a house letter off it is offered, and never found. So `12 III` lists 12I-2, even alone, and that door is a rival to any other.
- A bare number is read both as written and as a floor. After a label, as in `app. 2`, it's only read as written.
- Naming a floor could mean any door on it, so `12 tweede etage` lists both 12-2 and 12-2A, where `12-2` finds the first. The same goes for 12-II and 12-IIA, or 12-H and 12-HA, and for a town's word for a floor, such as `boven`. But a suffix that the town lists as a floor of its own, like -IV or -BSA, is never a door on a shorter one.
- Names match through common abbreviations (`str.`, `ln`, `Burg.`, `2e` for `Tweede`). In a typed street, `pl` may stand for `plein`, `plaats` or `plantsoen`, and the usual rules decide among the doors of all those streets. `pln` is only `plein`, and so is `pl` in a town's name or in the register.
- Text can be read both as a door of the postcode and as a longer street that the postcode doesn't cover, as `12 Tweede Kerkstraat` can beside Kerkstraat 12-2. That's a `street` disagreement if the longer street is in one of the postcode's towns, or has the door. Otherwise the postcode's door is found.
- Words that aren't understood count as part of the street, the town or the suffix, by where they stand. A registered street among them is still checked against the postcode, as in `12 Prinsengracht, second floor`. A country after the town is a disagreement about the town, unless `also_called` has that form.
- A street that isn't registered can't always be told from a number and its suffix. So `12 Molenhof, 1017GC`, `12 Nieuwe Kerkstraat, 1017GC` and `2e Molenhof 99, 1017GC` come back as `not_found`, and not as disagreements. The other way round, a suffix that isn't understood can be taken for a street, as in `1017GC 99 kamer 12`.
