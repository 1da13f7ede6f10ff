artist,window,aliases,members
The Weeknd,2h,Weeknd; Abel Tesfaye,
Genesis,,,Phil Collins; Peter Gabriel
Phil Collins,,,
Peter Gabriel,,,
