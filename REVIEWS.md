# Reviews

## 2027-01-08, of c4ad531

I ran the built server over loopback, and tried:
- About 200 addresses written by hand, and 150,000 drawn ones with and without the country. Their register had awkward names, such as Plein 1944, Jol 12, 't Hoogt and Hoek van Holland. No drawn address found another door than its own.
- Malformed, oversized and ambiguous JSON, 16 callers at once, and callers that leave before their reply.
- Registers and towns files that are cut short, misquoted, repeated or in another encoding.
- A million doors, with a 90-second search for a slow request. The slowest took 55 ms.

I didn't send from a public address. The three bugs below are all in reading the text.

### Bugs, worst first

**1. A door is found in another town than the one that was typed.** The towns file is `{"Valthermond": {"floors": {"2": ["-2"]}}, "2e Valthermond": {}}`, and the register has:

    id,street,number,letter,addition,postcode,town
    a,Zuiderdiep,12,,2,7876AA,Valthermond
    b,Zuiderdiep,2,E,,7876AA,Valthermond
    c,Zuiderdiep,14,,,7877AA,2e Valthermond

| Address | Right answer | The program |
|-|-|-|
| `Zuiderdiep 12, 2e Valthermond` | `unknown_number`, or at most a choice | finds Zuiderdiep 12-2 in Valthermond |
| `Zuiderdiep, 2e Valthermond` | `no_number`, or at most a choice | finds Zuiderdiep 2E in Valthermond |
| `Zuiderdiep 12, 2e Valthermond, 7876 AA` | a `town` disagreement, as `Zuiderdiep 12, 7876 AA 2e Valthermond` is | finds Zuiderdiep 12-2 in Valthermond |

Each text names a registered town that has the street, and gets a door in another town with no warning. The second has no house number at all. NOTES.md's rule 7 says that without a postcode I only get a door if I named its number and its town, and README.md says that a town is checked against the postcode. A door that takes its suffix from a longer *street's* name is already only offered.

**2. A space in a name turns a correct address away.** NOTES.md says that spacing and ordinary punctuation don't matter, and `Kerk straat` and `s'Gravenhage` do work. Each of these should be `found`:

| Registered | Address | The program |
|-|-|-|
| the sample | `Laan van Nieuw Oost-Indië 12, 2593 BT s' Gravenhage` | a `town` disagreement |
| 't Hoogt 4, 3512 GW Utrecht | `t' Hoogt 4, 3512 GW Utrecht` | a `street` disagreement |
| Lincolnweg 1, 1033 SN Amsterdam | `Lincoln weg 1, 1033 SN Amsterdam` | a `street` disagreement |
| Tiendeweg 1, 2011 BB Haarlem | `Tiende weg 1, 2011BB Haarlem` | a `street` disagreement |
| Burgwal 1, 2011 BA Haarlem | `Burg wal 1, Haarlem` | `no_postcode` |

NOTES.md makes an exception for a mark that could change the door, but these apostrophes are inside a name.

**3. `Holland` after a street called Noord turns a correct address away.** With Noord 12, 1741 BD Schagen registered, `1741 BD Schagen, 12 Noord` is found, and so is the same with `, Nederland`. With `, Holland` it's `unknown_suffix`. It should be found, since README.md says that `Noord, Holland` is no province if the first word is needed for a registered name. A street called Zuid fares the same.

### Known gaps, for the owner to decide

README.md or NOTES.md names each of these, and I saw each one. In these, someone may be given a neighbor's door as `found`:
- **A shortened province.** On the sample, `Haarlem, Kerkstraat 12` is a choice, but `Haarlem, Kerkstraat 12, Z-Holland` finds 12-ZW. `Amsterdam, Kerkstraat 12, N-Holland` finds 12N, even beside a 12.
- **A basement.** `Kerkstraat 14 -1, Amsterdam` finds the first floor's 14-1, though the basement 14-O is registered. So do `14 -1 hoog` and `14 etage-1`.
- **A block with two postcodes.** In The Hague, `Laan 1-2, 2593AA` finds 1B, though 1-2 is registered in 2593 AB.
- **A longer street that the town lacks.** `16 Tweede Kerkstraat, 1017GC` finds Kerkstraat 16-2, even if Haarlem has a Tweede Kerkstraat (without a 16). So does `16 Tweede Kerkstraat, Amsterdam`.
- **A number in a street's name.** `Jol 12 3, Lelystad` and `Jol 12 nr 3, Lelystad` find number 12-3 of Jol, if the street Jol 12 has no 3.
- **A floor read as a house letter.** `24 b.g.` finds 24B-G, `26 XII` finds 26X-2, and in Amsterdam `12 zw` finds 12Z-W.

In these, a correct address is turned away:
- `Dorpsstraat 1, 3731 De Bilt` is `unknown_postcode`. The owner has accepted this one.
- If 1500 NL is registered, `IJburglaan 1500, NL-1087 Amsterdam` is a `street` disagreement with that postcode, and `Amsterdam, IJburglaan 1500, NL` is `no_number` (NOTES.md, question 1).
- `1017GC 18-ZUID, Holland` is `unknown_suffix` (question 2).
- `1017GC 12-2, Holland` is a `street` disagreement if a street called Holland, in any town, has a door that fits.
