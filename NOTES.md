# Notes

## Open questions
- **Which stage is "first damaging"?** A double holds 19.99 inexactly, yet a `%.2f` export brings it
  back, so the first stage that differs is often innocent. Among the stages from which a value never
  recovers, we blame the first whose value no longer rounds to the original, with an exact tie
  counted as lost. We round at the original's last significant digit, or further along if that's
  where the final value is first off by more than a tie. If the stage that we find can hold the
  original exactly, we ask the same question of the stages before it.
- **Where in the chain does an offered format go?** We put it in place of every storage type of the
  field, and keep the planned exports unless the offer names its own.
- **What is "narrowest"?** We count bytes of storage, and take a `decimal(p,s)` to be packed, at
  p/2 + 1 bytes. Databases differ on that.
- **Are `007` and `7` distinct identifiers?** We say so, since it's the safer answer. Both values are
  preserved by an integer type, but they collide there.
- **Does a threshold that's crossed and then crossed back fail the rehearsal?** We report it, but it
  doesn't fail, since the spec judges values by how they end.

## Rules that must always hold
1. A value is called preserved only if its final decimal value equals the original exactly.
2. Distinct identifiers that become equal are always reported together.
3. Every recommended format has passed the rehearsal on all of the supplied values.
4. No format is recommended when a narrower one on offer would have done.
5. Every value that isn't preserved is blamed on a stage. That stage did change it, and can't hold
   the original.
6. No comparison changes its answer without being reported.

## Other rules
- Spaces around a cell or a column's name are ignored, even in an identifier.
- An empty cell isn't a value, and its row is left out of that column's comparisons. A field with no
  values passes, but gets no recommendation.
- Any other cell of a field has to be a decimal number, with an exponent of at most 18 digits. One
  such as `NaN`, `inf`, `0x10` or `1,000` stops the run with its line and column, and no verdict.
- -0 equals 0.
- A rejected value goes no further. From there on it collides with nothing, and crosses no threshold.
  Infinities of one sign do collide.
- A group of colliding identifiers is listed where it forms, and again at each stage where it grows.
- A threshold is exact, and isn't converted to a stage's format. A plan is refused if a threshold is
  spelled just like one of its fields' names, as `2024` could be. `2024.0` is then the number.
- Of two offers of the same width, the one that's listed first wins.
- If a chain has no storage type, an offered one is put at its start. If it has no export, an offered
  one is put at its end.
- A stage's value is shown to 24 significant digits, or the original's number if that's more, and
  then `...`. Every digit is compared.
