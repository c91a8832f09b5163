# Reviews

## 2027-01-08, of c4ad531

I ran the built server over loopback, and tried:
- About 200 addresses written by hand, and 150,000 drawn ones with and without the country. Their register had awkward names, such as Plein 1944, Jol 12, 't Hoogt and Hoek van Holland. No drawn address found another door than its own.
- Malformed, oversized and ambiguous JSON, 16 callers at once, and callers that leave before their reply.
- Registers and towns files that are cut short, misquoted, repeated or in another encoding.
- A million doors, with a 90-second search for a slow request. The slowest took 55 ms.

I didn't send from a public address. The three bugs below are all in reading the text.

### Bugs, worst first

**1. A door is found in another town than the one that was typed.** The towns file is `{"Valthermond": {"floors": {"2": ["-2"]}}, "2e Valthermond": {}}`, and the register has:

    id,street,number,letter,addition,postcode,town
    a,Zuiderdiep,12,,2,7876AA,Valthermond
    b,Zuiderdiep,2,E,,7876AA,Valthermond
    c,Zuiderdiep,14,,,7877AA,2e Valthermond

| Address | Right answer | The program |
|-|-|-|
| `Zuiderdiep 12, 2e Valthermond` | `unknown_number`, or at most a choice | finds Zuiderdiep 12-2 in Valthermond |
| `Zuiderdiep, 2e Valthermond` | `no_number`, or at most a choice | finds Zuiderdiep 2E in Valthermond |
| `Zuiderdiep 12, 2e Valthermond, 7876 AA` | a `town` disagreement, as `Zuiderdiep 12, 7876 AA 2e Valthermond` is | finds Zuiderdiep 12-2 in Valthermond |

Each text names a registered town that has the street, and gets a door in another town with no warning. The second has no house number at all. NOTES.md's rule 7 says that without a postcode I only get a door if I named its number and its town, and README.md says that a town is checked against the postcode. A door that takes its suffix from a longer *street's* name is already only offered.

**2. A space in a name turns a correct address away.** NOTES.md says that spacing and ordinary punctuation don't matter, and `Kerk straat` and `s'Gravenhage` do work. Each of these should be `found`:

| Registered | Address | The program |
|-|-|-|
| the sample | `Laan van Nieuw Oost-Indië 12, 2593 BT s' Gravenhage` | a `town` disagreement |
| 't Hoogt 4, 3512 GW Utrecht | `t' Hoogt 4, 3512 GW Utrecht` | a `street` disagreement |
| Lincolnweg 1, 1033 SN Amsterdam | `Lincoln weg 1, 1033 SN Amsterdam` | a `street` disagreement |
| Tiendeweg 1, 2011 BB Haarlem | `Tiende weg 1, 2011BB Haarlem` | a `street` disagreement |
| Burgwal 1, 2011 BA Haarlem | `Burg wal 1, Haarlem` | `no_postcode` |

NOTES.md makes an exception for a mark that could change the door, but these apostrophes are inside a name.

**3. `Holland` after a street called Noord turns a correct address away.** With Noord 12, 1741 BD Schagen registered, `1741 BD Schagen, 12 Noord` is found, and so is the same with `, Nederland`. With `, Holland` it's `unknown_suffix`. It should be found, since README.md says that `Noord, Holland` is no province if the first word is needed for a registered name. A street called Zuid fares the same.

### Known gaps, for the owner to decide

README.md or NOTES.md names each of these, and I saw each one. In these, someone may be given a neighbor's door as `found`:
- **A shortened province.** On the sample, `Haarlem, Kerkstraat 12` is a choice, but `Haarlem, Kerkstraat 12, Z-Holland` finds 12-ZW. `Amsterdam, Kerkstraat 12, N-Holland` finds 12N, even beside a 12.
- **A basement.** `Kerkstraat 14 -1, Amsterdam` finds the first floor's 14-1, though the basement 14-O is registered. So do `14 -1 hoog` and `14 etage-1`.
- **A block with two postcodes.** In The Hague, `Laan 1-2, 2593AA` finds 1B, though 1-2 is registered in 2593 AB.
- **A longer street that the town lacks.** `16 Tweede Kerkstraat, 1017GC` finds Kerkstraat 16-2, even if Haarlem has a Tweede Kerkstraat (without a 16). So does `16 Tweede Kerkstraat, Amsterdam`.
- **A number in a street's name.** `Jol 12 3, Lelystad` and `Jol 12 nr 3, Lelystad` find number 12-3 of Jol, if the street Jol 12 has no 3.
- **A floor read as a house letter.** `24 b.g.` finds 24B-G, `26 XII` finds 26X-2, and in Amsterdam `12 zw` finds 12Z-W.

In these, a correct address is turned away:
- `Dorpsstraat 1, 3731 De Bilt` is `unknown_postcode`. The owner has accepted this one.
- If 1500 NL is registered, `IJburglaan 1500, NL-1087 Amsterdam` is a `street` disagreement with that postcode, and `Amsterdam, IJburglaan 1500, NL` is `no_number` (NOTES.md, question 1).
- `1017GC 18-ZUID, Holland` is `unknown_suffix` (question 2).
- `1017GC 12-2, Holland` is a `street` disagreement if a street called Holland, in any town, has a door that fits.

## 2027-01-08, second review, of c9a3086

The code is as it was for the review above, whose bugs are still open. That one mostly drew correct addresses, so I mostly tried wrong ones. I ran the built server over loopback, and tried:
- 116,000 requests on 403 doors, in 30 layouts. Besides the correct address, they had another street's postcode, another town, no number, or an unknown number, suffix or postcode. The register had streets that are named after a town or have a number in their name. No correct address was turned away or given another door.
- About 170 addresses written by hand, with labels, floors, ligatures, superscripts and unusual spaces and marks.
- Registers with missing, extra and repeated columns, other separators, and short and long rows, and towns files with words for a basement.
- A register that's read from a pipe, through a link or overwritten while in use, IPv6, two servers on one port, a restart under eight busy callers, and a house of 6,000 doors (slowest request 69 ms). I found nothing wrong in these.

I didn't send from a public address either.

### Bugs, worst first

Each uses the sample's register and towns, with any additions that it names.

**4. A street that has a town's name isn't checked against the postcode, and a door on another street is found.** Many villages have a street of their own name. Add `"Oosterblokker": {}` to the towns, and these rows:

    a,Oosterblokker,12,,,1696BA,Oosterblokker
    b,Kerkweg,12,,,1696AB,Oosterblokker
    c,Oosterblokker,20,,,1696BB,Oosterblokker

| Address | Right answer | The program |
|-|-|-|
| `Oosterblokker 12, 1696 AB` | a `street` disagreement, with Oosterblokker 12 in `by_street` | finds Kerkweg 12 |
| `Oosterblokker 20, 1696 BA` | a `number` disagreement, with Oosterblokker 20 in `by_street` | `unknown_number`, with nothing nearby |
| `Oosterblokker 12, 1017 GC` | a `street` disagreement, with Oosterblokker 12 in `by_street` | a `town` disagreement, with nothing in `by_street` |

The first is a registered street and number in the usual order, with the postcode's letters swapped. It gets someone else's door with no warning, though SPEC.md says that such a disagreement is reported, and that text that could mean two dwellings isn't settled by a guess. With the town after the postcode, the first two get the right answers.

The town may be anywhere in the register. With The Hague's street Noordeinde and the village of Noordeinde both registered, a number that the street lacks is a `town` disagreement with its own postcode, as in `Noordeinde 14, 2514GL`. It should be `unknown_number`.

**5. A house letter and a street are taken for a town's other name, and a door on another street is found.** Add `d,Dam,10,A,,1012JS,Amsterdam`. The sample's Amsterdam is also called `A'dam`. `10A Dam, 1017 GC` should be a `street` disagreement with Dam 10A in `by_street`, as `Dam 10A, 1017 GC` is, and for the same reasons as in 4. The program finds Kerkstraat 10, which has neither the street nor the letter.

**6. A town's word for the basement loses its minus sign, so the first floor finds the basement.** Add `"-1e etage": ["-O"]` to Amsterdam's `words`, and these rows:

    e,Kerkstraat,18,,O,1017GC,Amsterdam
    f,Kerkstraat,12,,O,1017GC,Amsterdam

| Address | Right answer | The program |
|-|-|-|
| `1017GC 18 1e etage` | `unknown_suffix`, as without that word | finds the basement, 18-O |
| `1017GC 12 1e etage` | finds 12-1, as without that word | a choice of 12-O and 12-1, with the basement first |
| `1017GC 18 -1e etage` | finds 18-O | `unknown_suffix` |

The towns file says that `-1e etage` is the basement, and nothing says that `1e etage` is. The server starts without complaint, where refusing the file would be right too. With the word `"-1"`, `12-1` finds 12-O in a house that has no 12-1.

**7. An apartment's label is read as a floor.** Add `g,Oudegracht,12,A,BS,3511AN,Utrecht`. `Oudegracht 12 app. A1, Utrecht` finds 12A-BS, on the first floor. It should be `unknown_suffix`, as `Oudegracht 12A app. 1, Utrecht` is, since NOTES.md says that a number after a label is only read as written. Where the apartment is registered as -A1 beside an A-BS, it's a choice of both, and should be found.

**8. A street is said to disagree with its own postcode when the house number is left out.** On the sample, `2e Helmersstraat, 1054 CH Amsterdam` and `Plein '40-'45, 1064 SW Amsterdam` are `street` disagreements, and `postcode_covers` lists just the street that was typed. Both should be `no_number`, as they are without the postcode, and as `Tweede Helmersstraat, 1054 CH Amsterdam` is. The person is told to mend a street and a postcode that are right. `5 Meilaan` and `Laan 1914` fare the same.

### Known gaps, for the owner to decide

README.md or NOTES.md names or implies each of these, and the review above doesn't list them. I saw each one. In these, someone may be given another's door as `found`:
- **Floors in English.** `Kerkstraat 12 second floor, Amsterdam` finds 12-2, though an American who writes that lives at 12-1.
- **A town that's named like a floor.** With the village of Een registered, `Kerkstraat 12, Een, 1017 GC` finds Amsterdam's 12-1, where `Kerkstraat 12, 1017 GC Een` is a `town` disagreement. This is close to bug 1.
- **Two letters read as a house letter and a Roman floor.** In Amsterdam, `14 B.V.` finds 14B-5, and `14 li` (for links) finds 14L-1, even beside a 14-L.

In these, a correct address is turned away:
- `1105 De Boelelaan, Amsterdam` is `no_number`. It's the rule behind De Bilt, but here it affects a street.
- An invisible character that's pasted along, such as U+200E after `Kerkstraat 12-2, 1017 GC Amsterdam`, makes a `town` disagreement in which both towns look the same.
- So does an accent typed for an apostrophe, as in `´s-Gravenhage` and `A´dam`. NOTES.md doesn't say whether that's ordinary punctuation.
