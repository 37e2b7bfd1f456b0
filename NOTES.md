# Notes

## Open questions
- **Is an unwanted file finished if it lies wholly inside verified pieces?** We say no. It's a scrap until the member chooses it, and is then complete at once.
- **Does a wanted piece still need its scraps once it's verified?** We say yes, since it couldn't be checked again without them.

## Rules that must always hold
1. My file is called complete only when every piece that touches it has been verified.
2. A scrap of a file that I didn't choose is never shown to me as a finished file.
3. I'm never told or allowed to throw away a scrap while a piece that I want needs it.
4. I'm told to fetch every piece that I want and lack, once, even if two of my files share it, and no others.
5. A file that I prefer never waits for a piece that only my less preferred files need.
6. A piece counts as verified only if its bytes are the published ones.
7. What the server has confirmed to me survives a crash, and no other member can change it.
