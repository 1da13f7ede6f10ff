# Notes

## Open questions
- **Two names overlap, and neither is inside the other.** In "Ana Ruiz Brothers Band", is it
  "Ana Ruiz" or "Ruiz Brothers Band"? The longer wins wherever it starts, and of two that are as
  long, the earlier. The words that are left over can still match a shorter name.
- **Do case and accents tell artists apart?** Credits are messy, so they don't: "BEYONCE" is
  "Beyoncé". A catalog therefore can't hold two artists whose names differ only in that way.
- **What is a word?** A run of letters and digits, with any apostrophes inside it. So "Angelo" isn't
  found in "D'Angelo", nor "Ruiz" in "Ruiz's", but "Jay" is found in "Jay-Z" if the catalog has no
  "Jay-Z".

## Rules that must always hold
1. The names that are matched in one credit never overlap, so a name that lies inside a longer
   matched name isn't counted again.
2. Each matched name starts and ends on a word boundary.
3. No collaborator stays hidden: a catalog name in a credit is only passed over for an overlapping
   name that's at least as long.
4. A breach is reported exactly when two plays share an artist and start closer together than that
   artist's window. Each such pair is reported once.
5. A part of a credit that matches no catalog name is listed, unless it only joins names.
6. A row that can't be read stops the check. It's never skipped, since that could hide a breach.
