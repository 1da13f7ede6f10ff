time,credit,title
08:00,Ana Ruiz feat. The Ruiz Brothers vs. DJ Kol,Fuego
08:10,Ruiz,Solo
08:40,"Earth, Wind & Fire",September
09:00,The Ruiz Brothers,Hermanos
09:15,DJ KOL x Ana Ruis,Noche
