artist,window
Ana Ruiz,90
Ruiz,
The Ruiz Brothers,60
DJ Kol,2h
"Earth, Wind & Fire",
