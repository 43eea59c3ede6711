# Notes

## Open questions
- **Does hail get a formula?** SPEC.md both sets hail aside and selects a formula for each class.
  Here hail is set aside, unless the site gives a formula for it. Without one, a district's total
  leaves out the cores of its storms, and its observed share falls to show that.
- **How does the program learn that a beam is blocked?** Not from the echoes, since a shadow looks
  just like clear air. The site lists its blocked sectors, and a sweep can mark any cell as not
  measured.
- **What are "enough wet gauges" and a "steady" bias?** Unless the site says otherwise, 5 gauges
  where both the gauge and the radar had 1 mm, two thirds of them within a factor of 1.5 of their
  median ratio.
- **What is the tolerance?** 0.01% of the plain version's rate.

## Rules that must always hold
1. Every cell gets exactly one class, and the class counts total the sweep.
2. A cell behind a blocked beam is reported as unseen, and never as dry.
3. No bias correction is applied without enough wet gauges.
4. Every rate is within 0.01% of the plain version's.
5. Insects and ground echoes never add to my rainfall, and hail does only by my formula for it.
6. Ground or time that the radar didn't observe never counts as observed, or as having had no rain.
7. No minute of rain is counted twice.
