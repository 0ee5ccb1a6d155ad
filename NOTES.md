# Notes

## Open questions about the spec
- **Whose customers are counted?** Those of the whole network, and not only those on or beyond the
  section that was asked about. A count that stopped at the section could hide an outage elsewhere.
- **Is a customer who gains supply "affected"?** No. The spec asks who would lose it.
- **Is a customer who loses one phase of three affected?** Yes.
- **Is joining two sources a loop?** Yes, since the grid behind them closes it.

## Rules that must always hold
1. A section that could be fed through a switch of unknown position is never called disconnected.
2. A section is called live only if closed switches join it to a source, on that same phase.
3. Nobody who could lose supply is left out of the count, however the unknown switches really stand.
4. Each affected customer is counted once, however many phases they use.
5. Closing a switch between two points that are already joined is always reported as a loop.
6. An imagined change never alters another request's answer, and never operates equipment.
