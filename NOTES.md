# Notes

## Open questions
- **Where is an object between two nights?** The catalog doesn't say, so it's taken to move steadily along the straight line from one supplied position to the next. A real object that passes very close to the Earth curves away from that line, and needs a wider radius.
- **May the drift rule an object out?** SPEC.md matches by drift, and also says that nothing within the radius is missed. The second wins: an object whose drift differs is still listed, after the others, and marked.
- **May an object have positions for only some nights?** No. On the other nights, "no known object" couldn't be trusted, so such a catalog is refused.

## Rules that must always hold
1. Every position that I supplied lies within the tolerance of its stored track.
2. An object that was within my search radius is never missed, even a fast one far from its snapshot, and whatever drift I give.
3. A date outside the catalog gets no verdict, and every date inside it gets one.
4. I'm never told that an object's drift differs when it moved as I saw.
5. A damaged index is refused. It never tells me that my smudge is new.
6. A check decodes only the tracks that could have been nearby.
