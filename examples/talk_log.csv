time,credit
07:00,Station ID
07:01,NEWS at 7
07:05,Ana Ruiz feat. DJ Kol
07:30,News headlines
08:20,DJ Kol
