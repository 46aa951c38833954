# Notes

## Open questions about the spec
- **What if a quota isn't met to begin with?** The spec says that quotas must *still* hold, so here
  they always do: a minimum above the number of plants in the project is refused. A designer enters
  the plantings first, and then the quotas.
- **May a planting date be in the past?** It may, since paperwork can follow the work. The season is
  judged by the date on the request, so a designer has to notice one that has gone stale.
- **Is a plant under warranty before its planting date?** It is, from when it's entered or approved.
  Otherwise a swap for a later date would leave its place with no cover in between.
- **May a swap change the number of plants?** No. It's one for one, in the same bed.

## Rules that must always hold
1. No replacement is approved for a date outside its planting season.
2. No replacement is approved that will outgrow its space.
3. My project never has fewer of a required native than its minimum, even when two requests are
   decided at once.
4. A request is decided once, and no plant is replaced twice.
5. My warranty follows each replacement through any chain of swaps, and still says what was there
   originally. The replaced plant stops being covered, and no swap shortens my cover.
6. Only a project's designers decide its requests, and nobody outside it sees or changes it.
