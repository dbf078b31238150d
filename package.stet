stet 55 sha384:26ddffcae810c9e652173bd82c143449b901fbec22662ef3d37be99e9c436ea6b13803723d2f2c6d0cbd96cded67af8a

// All that each program may access. If its code needs more, stet check says what to add.
limits src/main.stet
  may edit args
  nobody may use other opt-outs

limits src/curvewatch-report/main.stet
  // With `args`, the runtime looks up every argument before main begins, so a share that doesn't
  // answer would hang a report. The code still only uses paths from the command line, and without
  // an opt-out, no name from a file or a listing can lead out of those.
  may read anything
  nobody may use other opt-outs
