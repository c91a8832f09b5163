# Notes

## Rules that always hold
README.md's limits give the exceptions that these rules mention.

1. An address in its official spelling always resolves to itself.
2. Text that could mean two dwellings is never settled by a guess.
3. When the street and the postcode disagree, the reply says so.
4. Nothing that I send about my address is ignored to get a match, and one town's conventions never apply to another's doors.
5. Every door that I'm offered is in the register, and a list that was cut short says so.
6. No datagram stops the server, or makes it flood a stranger on the internet.
7. Without a whole postcode, I'm only given a door as `found` if I named its street, its number and its town, and any half postcode that I typed is its own.
8. My correct address isn't turned away because I added the Netherlands to it, except where those words could be a postcode, a province or a street. No other country is taken for the Netherlands.
9. A space between the letters of my street or town doesn't turn my correct address away, except where it makes a postcode, as in `1017 Am sterdam`.
10. A shortened province, or a town's word for the basement, never gets me a neighbor's door, except for a word with a space after its dash.
11. I'm not given a door on another street or in another town because the name that I typed can also be read as something else, except where the limits take that name for a town, a suffix or a shorter street.

## Other rules

### Choosing a door
- An official spelling wins over any other door that it could mean, but only as a whole line, letter for letter. Beside a 12-II, any looser text for 12-2 lists both, even `1017GC 12-2`. If the register has one spelling twice, the server refuses to start, and names the line.
- A suffix that's complete as typed isn't taken to be missing something. So 12 is found beside 12A, `12A` isn't 12A-1, and `12 tweede etage` isn't 12A-2. A 12A on another street, or across a town's border, is another house, so it's listed too. If 12 isn't registered, its doors are listed, even when there is only one.
- Naming a floor could mean any door on it, so `12 tweede etage` lists both 12-2 and 12-2A, where `12-2` finds the first. The same goes for -II and -IIA, or -H and -HA. But a suffix that the town lists as a floor of its own, like -IV or -BSA, is never a door on a shorter one.
- In a block with two postcodes, a choice lists only the typed postcode's doors. Without a postcode, doors with one street, number and town are one house.
- With no postcode or town, unfinished suffixes are listed too, so `Kerkstraat 10` lists 10 and 10A.
- If words can be read in several ways, the doors that fit any of them are rivals. That goes for a name that stands for several streets or towns, for a name that's both a street and a town, for four digits before a town, and for the country's words.

### Typing and suffixes
- Case, accents on letters, spacing, dashes, apostrophes and the marks `, . / ; : ( ) #` don't matter, nor do a suffix's leading zeros. So only the official spelling tells 12A, 12a and 12-A apart.
- A mark that could change the door matches nothing, as in `12½`, `12²`, `12''`, `12A '`, `12 (-1)`, `verd. -1` and `-1e etage`. A dash is taken for a minus sign only if it touches the number after it and not the word before it, and it follows a word or other punctuation, or leads to an ordinal or a word like `etage`.
- Two numbers in a suffix never run together: `12-1-2` isn't 12-12 or 12-III. Nor is `12 I voor` 12-IV.
- A house letter can be typed against a Roman numeral up to X, `bg`, a town's word or the addition itself, as in `12AII` and `12Abis`. No other word is cut in two, so `12 geen` isn't 12G-1. If the whole word names a floor (`III`, `bg`, or `et` in `et 2`) or is one of the town's words (`hs`), the door that the cut gives is a rival to any other, and is never found. So `12 III` lists 12I-2, even alone.
- A house letter and the ground floor don't combine where that floor has no suffix. So Utrecht's `12A begane grond` is `not_found`, with 12A nearby.
- A bare number is read both as written and as a floor. Straight after a label, as in `app. 2`, it's only read as written.

### Names
- Names match through common abbreviations (`str.`, `ln`, `Burg.`, `2e` for `Tweede`). In a typed street, `pl` may stand for `plein`, `plaats` or `plantsoen`. `pln` is only `plein`, and so is `pl` in a town's name or in the register.
- Spaces and apostrophes between a name's letters don't matter, so `t' Hoogt` works, and `Burg wal` is both Burgwal and Burgemeester Wal. An abbreviation may have a gap in it, but has to end at one, and `Burg.`, `St.`, `Tweede` and the like must begin at one too. So `Burgwal` isn't Burgemeester Wal, and `10e weg` isn't Tiendeweg. The register's own gap after such a word can be left out only if the name's other words are as the register has them, so Tweede Lincoln Weg is `Tweede Lincolnweg`, but not `2e Lincolnweg`.
- With a whole postcode and no other street, a name that's both a town and a street is checked as the street, if that street is in one of the postcode's towns or has the door. A street that's only part of a town's name, as Dam is in `10A Dam` and `10A' Dam`, is checked only if it has the door. Doors that then fit only as the town's are in the disagreement's `by_postcode`, and never found.
- Such a name is the town if it comes straight after the postcode and ends the address, apart from any country. It's then never a `street` disagreement, but can still find a door on the postcode's own street of that name.
- Text can be both a door and a longer street, as `12 Tweede Kerkstraat` can beside Kerkstraat 12-2. If the postcode doesn't cover that street, it's a `street` disagreement when the street is in one of the postcode's towns or has the door. If the postcode covers it, or without a whole postcode the town has it, a door that takes its suffix from that name is only offered. A suffix that's a street's whole name isn't a longer street, so `1017GC 12 huis` finds 12-H beside a street called Huis, unless that has a 12.
- A door that takes its number or suffix from a longer registered town's name is only offered, as Valthermond's 12-2 is for `Zuiderdiep 12, 2e Valthermond`. If the rest of that name is the door's street, it's still found if its own town was typed, or is the longer town. So `10A Dam, 1012 JS` finds Dam 10A in A'dam.

### Digits and the country
- Four digits straight before a registered town may be half a postcode, unless they begin with 0. They may also belong to the street, number or suffix. If no door fits, they're half a postcode whenever that leaves a registered street and a house number, so `Kerkstraat, 1017 Amsterdam` asks for number 1017.
- Text like `IJburglaan 1500 II` is only read as having no postcode if nothing else in it looks like one.
- The country counts once at the end of the text, and once as `NL` straight before the postcode. Anywhere else, its words aren't understood. It's a name, so `N.L.` is `NL`, and the dash in `NL -1017 GC` isn't a minus sign.
- If no door fits with or without them, the country's words are the country, unless they end a longer registered name or a postcode. A last `NL` after any four digits counts as a postcode's, unless the digits end a registered name or only another postcode is registered.
- `NL` isn't the country before four digits that a door only fits as its number, or as part of its street or suffix. So `IJburglaan NL 1500, Amsterdam` finds nothing.

### Saying what's wrong
- Words that aren't understood count as part of the street, the town or the suffix, by where they stand. So with a whole postcode, a misspelled street is a disagreement that offers the postcode's doors. A registered street among such words is still checked against the postcode, as in `12 Prinsengracht, second floor`.
- Another country or a province after the town is a disagreement about the town, or without a whole postcode a town that the register lacks, unless `also_called` has that form.
- When nothing fits text with no postcode, the reason is the first that applies of `no_postcode`, `no_number` and `unknown_street`, or else `unknown_number` or `unknown_suffix`.
