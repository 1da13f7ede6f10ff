time,credit
08:00,Genesis
08:20,Abel Tesfaye
08:45,Phil Collins
09:35,Peter Gabriel
10:00,The Weeknd
