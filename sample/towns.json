{
  "Amsterdam": {
    "also_called": ["A'dam"],
    "floors": {
      "-1": ["-O"],
      "0": ["-H", "-HS"],
      "1": ["-1", "-I"],
      "2": ["-2", "-II"],
      "3": ["-3", "-III"],
      "4": ["-4", "-IV"],
      "5": ["-5"]
    },
    "words": {
      "huis": ["-H", "-HS"],
      "hs": ["-H"],
      "souterrain": ["-O"],
      "sous": ["-O"],
      "voor": ["-V"],
      "achter": ["-A"],
      "links": ["-L"],
      "rechts": ["-R"]
    }
  },
  "Utrecht": {
    "floors": { "0": [""], "1": ["-BS"], "2": ["-BSA"] },
    "words": { "bis": ["-BS"], "bisa": ["-BSA"], "beneden": [""], "boven": ["-BS", "-BSA"] }
  },
  "Haarlem": {
    "floors": { "0": ["-ZW"], "1": ["-RD"] },
    "words": {
      "zwart": ["-ZW"],
      "z": ["-ZW"],
      "beneden": ["-ZW"],
      "rood": ["-RD"],
      "r": ["-RD"],
      "boven": ["-RD"]
    }
  },
  "'s-Gravenhage": {
    "also_called": ["Den Haag", "The Hague"],
    "floors": { "0": [""], "1": ["A"], "2": ["B"], "3": ["C"] }
  }
}
