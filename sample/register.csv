id,street,number,letter,addition,postcode,town
0363200000000001,Kerkstraat,10,,,1017GC,Amsterdam
0363200000000002,Kerkstraat,10,A,,1017GC,Amsterdam
0363200000000003,Kerkstraat,12,,H,1017GC,Amsterdam
0363200000000004,Kerkstraat,12,,1,1017GC,Amsterdam
0363200000000005,Kerkstraat,12,,2,1017GC,Amsterdam
0363200000000006,Kerkstraat,12,,3A,1017GC,Amsterdam
0363200000000007,Kerkstraat,12,,3V,1017GC,Amsterdam
0363200000000008,Kerkstraat,14,,1,1017GC,Amsterdam
0363200000000009,Kerkstraat,14,I,,1017GC,Amsterdam
0363200000000010,Kerkstraat,16,,2,1017GC,Amsterdam
0363200000000011,Kerkstraat,16,,II,1017GC,Amsterdam
0363200000000012,Kerkstraat,11,,,1017GA,Amsterdam
0363200000000013,Prinsengracht,12,,2,1015DV,Amsterdam
0363200000000014,Tweede Helmersstraat,12,,,1054CH,Amsterdam
0363200000000015,Plein '40-'45,1,,,1064SW,Amsterdam
0344200000000001,Oudegracht,12,,,3511AN,Utrecht
0344200000000002,Oudegracht,12,,BS,3511AN,Utrecht
0344200000000003,Oudegracht,12,,BSA,3511AN,Utrecht
0392200000000001,Kerkstraat,12,,ZW,2011KW,Haarlem
0392200000000002,Kerkstraat,12,,RD,2011KW,Haarlem
0518200000000001,Laan van Nieuw Oost-Indië,12,,,2593BT,'s-Gravenhage
0518200000000002,Laan van Nieuw Oost-Indië,12,A,,2593BT,'s-Gravenhage
0518200000000003,Laan van Nieuw Oost-Indië,12,B,,2593BT,'s-Gravenhage
