# Notes

## Open questions
- **Which stage is "first damaging"?** A double holds 19.99 inexactly, yet a `%.2f` export brings it
  back, so the first stage that differs is often innocent. Among the stages from which a value never
  recovers, we blame the first whose value no longer rounds to the original, with an exact tie
  counted as lost. We round at the original's last significant digit, or further along if that's
  where the final value first shows an error.
- **Where in the chain does an offered format go?** We put it in place of every storage type of the
  field, and keep the planned exports unless the offer names its own.
- **What is "narrowest"?** We count bytes of storage, and take a `decimal(p,s)` to be packed, at
  p/2 + 1 bytes. Databases differ on that.
- **Are `007` and `7` distinct identifiers?** We say so, since it's the safer answer. Both values are
  preserved by an integer type, but they collide there.
- **Does a threshold that's crossed and then crossed back fail the rehearsal?** We report it, but it
  doesn't fail, since the spec judges values by how they end.

## Rules that must always hold
1. A value is called preserved only if its final decimal value equals the original exactly.
2. Distinct identifiers that become equal are always reported together.
3. Every recommended format has passed the rehearsal on all of the supplied values.
4. No format is recommended when a narrower one on offer would have done.
5. Every value that isn't preserved is blamed on a stage, and that stage did change it.
6. No comparison changes its answer without being reported.
