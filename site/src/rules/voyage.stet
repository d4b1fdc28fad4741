// The crossings of the S.S. Dormouse, in order.
import ./crossing { Crossing }

// The build plays each crossing's solution through the rules.
const can_all_be_completed: Bool =
  crossings.all(crossing => crossing.is_completed_by(crossing.route()))

pub proof fn every_rally_can_be_completed() { claim can_all_be_completed }

pub const crossings: List<Crossing> = [
  Crossing {
    name: "Little Yawning",
    story: "Mr. Fenn has dropped off in his deck chair, bat still raised. It seems a shame to stop the game.",
    plan: """
      ........
      ....F...
      .@....Z.
      ......o.
      ...TT...
      """,
    roll: "-^^-vv",
    wedges: 0,
    solution: "!e . . . . . . . . .",
    hint: "Swing to the right at once, from where you stand. Then wait, and let the ship do the rest.",
    dream: "mm… your serve, I think…",
    last_word: "…first round. Hardly felt it…",
  },
  Crossing {
    name: "Nod Point",
    story: "Out past the harbour wall, the roll finds a new rhythm. Watch it go round, then pick your place and your moment.",
    plan: """
      ........
      ......F.
      ...TT...
      ..o.o...
      ...@..Z.
      """,
    roll: "^^-v-",
    wedges: 0,
    solution: ". . n n w w !e . . . . . . . . .",
    hint: "The table and the chair both visit the middle row, but never together. Serve from five squares left of the funnel's column, so that the bounce falls on a tilt to starboard.",
    dream: "…take your time, old thing…",
    last_word: "…timing, Mother always said…",
  },
  Crossing {
    name: "Bolster Bay",
    story: "The carpenter lends you a wooden wedge. Set it on a square beside you, and no wheel will pass it.",
    plan: """
      Z.TT.o..
      ........
      ........
      F....@..
      ........
      """,
    roll: "^-v-^",
    solution: ". . n w w +n e e !w . . . . . . . . .",
    hint: "The funnel stops Mr. Fenn in the middle row. Wedge the table so that it stops there too, on its way up.",
    dream: "…is that the county final? Already?…",
    last_word: "…steady as a sideboard…",
  },
  Crossing {
    name: "Forty Winks",
    story: "The carpenter wants his wedge back. Still, you have two good shins, and ten turns before the ball comes home.",
    plan: """
      .o....@.
      ........
      ..F.....
      ........
      ....TT.Z
      """,
    roll: "^^-vv-",
    wedges: 0,
    solution: "w w w w !e . . e s e . w n w",
    hint: "Serve along the top rail. Then stroll under the table, hold it up through the tilts to starboard, and stroll back.",
    dream: "…footwork… it's all footwork…",
    last_word: "…thirty-nine… forty…",
  },
  Crossing {
    name: "Drowse Head",
    story: "You have the wedge again, and the lifeboat has gone off on its drill. The ball doesn't mind what is under it, so long as it isn't bouncing.",
    plan: """
      .~~~~~..
      .~~~~~..
      ..F.....
      ........
      ........
      .Z.TT@o.
      """,
    roll: "^--v--",
    solution: "n +w n n e n n !sw . . . . . . . . .",
    hint: "Serve on the slant, over the sea, from the top rail just forward of the gap. The table should shuffle by just one row.",
    dream: "…mind the gulls…",
    last_word: "…bit of a breeze on that one…",
  },
  Crossing {
    name: "Eiderdown Sound",
    story: "A long, soft afternoon. The carpenter has started to watch, and has brought a second wedge.",
    plan: """
      ..o.TT.Z
      ........
      ...F..@.
      .....o..
      ........
      """,
    roll: "v--^--",
    wedges: 2,
    solution: "+e . n w w +n w w !e . . . . . . . . .",
    hint: "One wedge each. Catch Mr. Fenn on his way down and the table on its way up, both in the second row.",
    dream: "…feathers… all the way down…",
    last_word: "…snug. Very snug…",
  },
  Crossing {
    name: "Camomile Roads",
    story: "Tea is served, and then abandoned. The ball clears a trolley easily, but the furniture has to queue behind it.",
    plan: """
      .......Z
      ....F..C
      .@..TT..
      ........
      ..oo....
      """,
    roll: "-v-^^",
    solution: ". e e +e . s w !e . . . . . . . . .",
    hint: "The trolley keeps Mr. Fenn one row off the bottom rail. Once the table has rolled down, wedge the place that it left.",
    dream: "…two lumps, thank you…",
    last_word: "…and is there any seed cake?…",
  },
  Crossing {
    name: "The Elevenses",
    story: "Two trolleys, and Mr. Fenn is in form. When the ball comes back, hit it again.",
    plan: """
      ......o.
      ........
      ........
      ........
      @...C.Z.
      ...TTCo.
      """,
    roll: "^^-vv-",
    returns: 2,
    solution: "n n n e !e . . e s +e . . n w !e . . . . . . . . .",
    hint: "Serve along the second row with the wedge still in your pocket. Slip it under the table while the ball is in the air.",
    dream: "…best of three… thousand…",
    last_word: "…never spilled a drop…",
  },
  Crossing {
    name: "Lullaby Strait",
    story: "The saloon piano has got out. It stands taller than the ball flies, and a slanting shot will glance off it.",
    plan: """
      o.......
      .@......
      ........
      ..TT....
      oPP..Z..
      """,
    roll: "^--v--",
    solution: "+e s w s !se . . . . . . . e w",
    hint: "Wedge the square on your right, so that the table and the piano rise by only one row. Then serve down and right from the stern, just above the bollard, straight into the piano.",
    dream: "…they're playing our tune, Edith…",
    last_word: "…B flat. Lovely…",
  },
  Crossing {
    name: "The Long Sigh",
    story: "Open ocean. The roll dies away, and a slow swell lifts the bow and then the stern.",
    plan: """
      ........
      .T..F...
      CTZ.....
      o..@....
      ........
      """,
    roll: ">-<-",
    solution: "e +n w w w n w !e . . . . . . . . .",
    hint: "Keep Mr. Fenn forward with a wedge under the funnel. Then serve from the stern, where you and the trolley will hold the table off the rail.",
    dream: "…up we go… and down we go…",
    last_word: "…like a great big hammock…",
  },
  Crossing {
    name: "Toss-and-Turn",
    story: "Now the roll and the swell come together, and everything goes round the deck like a slow waltz.",
    plan: """
      ........
      ........
      ..F.....
      ...@....
      Z.......
      ..oTT...
      """,
    roll: "^>v<",
    solution: "w . . +e s !e . e w . . . . . .",
    hint: "Serve along the second row from the bottom, just above the bollard. Wedge Mr. Fenn into that row first, and let him set off ahead of the ball.",
    dream: "…one two three, one two three…",
    last_word: "…you dance divinely…",
  },
  Crossing {
    name: "Sleepwalker's Reach",
    story: "The pilot's launch is lashed alongside, and somebody has left the gangway down.",
    plan: """
      C.......
      ~~~~~~Z~
      ......o.
      TT......
      ...@o...
      ........
      """,
    roll: "^>-v<-",
    solution: "w +n s w !ne . . . . . . . . .",
    hint: "Mr. Fenn and the trolley take turns on the launch. While it's his turn, serve on the slant at the square above the gangway, from the bottom rail, with a wedge to keep the table out of the stern.",
    dream: "…just popping out for some air…",
    last_word: "…have I been somewhere?…",
  },
  Crossing {
    name: "Nocturne Bank",
    story: "A still night, and the piano is loose again. It would be a pity not to play it, and a pity to stand about while you do.",
    plan: """
      ........
      ........
      ...PPF..
      ..TT....
      Z.o.o@..
      """,
    roll: "^-v-",
    solution: "n e n n w +w !nw w w . . . e . . e",
    hint: "Wedge the piano against the top rail, and serve into it from above the funnel. Then go and stand in the table's way for the bounce.",
    dream: "…softly, now… the semi-final…",
    last_word: "…encore… encore…",
  },
  Crossing {
    name: "The Small Hours",
    story: "Mr. Fenn has been loaded onto the mail barge by mistake. He hasn't noticed, so neither have you.",
    plan: """
      C.......
      ......@.
      .....TT.
      ....F...
      ~~~~~~~~
      ..oZ....
      """,
    roll: ">v<^",
    solution: ". n e +w !s . . . . . . s . n",
    hint: "Serve straight down across the water, from the top corner at the bow, with the wedge beside you. The table will want your shins for the second bounce.",
    dream: "…first class, please… this way up…",
    last_word: "…return to sender…",
  },
  Crossing {
    name: "Port Reveille",
    story: "Dawn, and land ahead. All the furniture has come up on deck to see. One last long rally, before the anchor wakes him.",
    plan: """
      .oZ.....
      TT......
      .......@
      ........
      .P......
      CP.....o
      """,
    roll: "^>-v<-",
    returns: 2,
    solution: "w w n n !w s +w n . . . . . . !w . . . . . . . . .",
    hint: "Serve along the top rail, at the corner behind the bollard. Then step down and set the wedge to your left, where it will hold the table up.",
    dream: "…match point… don't wake me…",
    last_word: "Ah. Are we in? I dreamt I won. Same again, going home?",
  },
]
