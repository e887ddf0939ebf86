# Notes

## Open questions about the spec
- Does "passes on nothing more from the old one" also cover items that a switch passed on earlier, and that now wait in the buffer of a zip or a thread crossing below it? I took it not to: the rule is about the switch's own output.
- Does "errors come out in order" mean that an error waits behind the items before it? I took it to, so an error never overtakes an item of its own stream.

## Rules that must always hold
1. I never receive more items than I requested.
2. I never receive two signals at once.
3. Nothing follows completion or an error.
4. Once a switch accepts a newer source, it passes on nothing more from the old one.
5. Items, errors and completion come out in order, and no item is lost or repeated on the way.
6. A fast source can't flood me: it's never asked to get further ahead than the buffers that I chose.
7. If I've requested an item that a source has produced, I get it. Nothing stays asleep with work to do.
