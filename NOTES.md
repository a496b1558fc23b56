# Notes

## Open questions
- SPEC.md doesn't say what "contrast" is, or where it's measured. Here it's the standard deviation
  of the brightness over its mean, on a level sheet in open water. Steps, ledges and walls are left
  out of it, since the edge of a shadow would otherwise pass for a sharp pattern.
- "Counted exactly once" is read as one fate for each whole bundle. A bundle is never split into a
  reflected part and a landed part, and light that has landed doesn't bounce on.

## Rules that must always hold
1. Every bundle of light is counted exactly once: as reflected, absorbed or landed.
2. The light that's gathered on a surface is just the light that landed there. None is lost or made up.
3. No direct light reaches the underside of a ledge, and none passes through anything solid.
4. The depth that's named as sharpest has the highest contrast that was measured.
5. Each ripple completes whole cycles within the loop, so the last view leads into the first without a jump.
