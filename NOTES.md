# Notes

## Open questions
- **"No history or measurable progress."** This is read as "neither one". A stage on its first run
  is forecast from today's pace once it's seen both reading and printing, and a stage with history
  is forecast before it has begun. If the owner meant that either lack is enough, every first run
  should say unknown throughout.
- **Does an unknown optional stage make the whole forecast unknown?** Here it doesn't, since it
  can't delay the build. Only its own row says unknown.

## Rules that must always hold
1. The build is never shown as ready until every required stage has exited successfully.
2. The counts that I see are the records that were really relayed.
3. Every stage gets exactly what the stages before it printed. Nothing is lost, added, reordered
   or spliced into another record.
4. A stage is never told that its input is complete when a stage before it failed.
5. If there's nothing to go on for a stage that I'm waiting for, the forecast says unknown.
6. The early time is never after the late time.
