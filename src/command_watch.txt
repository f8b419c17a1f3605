Pattern 2: 2 balls, 50 ms a beat, slides of 2000 mm/s and 20 m/s²
Kicks off by up to 20.0%, no beams

│                                                                             │
│                                                                             │
│                                                                             │
│                                                                             │
│                                                                             │
│                                                                             │
│                                                                             │
│                                                                             │
│                                                                             │
│                                                                             │
│                                                                             │
│                                                                             │
│                                                                             │
│             1                                                               │
│           \___/                                             \___/           │
│ ════════════^═══════════════════════   ════════════════════════════════════ │

0.025 s, 1 held + 1 flying + 0 dropped = 2
│                                                                             │
│                                                                             │
│                                                                             │
│                                                                             │
│                                                                             │
│                                                                             │
│                                                                             │
│                                                                             │
│                                                                             │
│                                                                             │
│                                                                             │
│                                                                             │
│             1                                                               │
│                                                                             │
│           \___/                                             \_2_/           │
│ ════════════^═══════════════════════   ════════════════════════════════════ │

0.050 s, 1 held + 1 flying + 0 dropped = 2
│                                                                             │
│                                                                             │
│                                                                             │
│                                                                             │
│                                                                             │
│                                                                             │
│                                                                             │
│                                                                             │
│                                                                             │
│                                                                             │
│                                                                             │
│                                                                             │
│             1                                                               │
│                                                               2             │
│           \___/                                             \___/           │
│ ════════════^═══════════════════════   ═══════════════════════^════════════ │

0.075 s, 0 held + 2 flying + 0 dropped = 2
│                                                                             │
│                                                                             │
│                                                                             │
│                                                                             │
│                                                                             │
│                                                                             │
│                                                                             │
│                                                                             │
│                                                                             │
│                                                                             │
│                                                                             │
│                                                                             │
│             °                                                 2             │
│             1                                                               │
│           \___/                                             \___/           │
│ ════════════^═══════════════════════   ═══════════════════════^════════════ │

0.100 s, 0 held + 2 flying + 0 dropped = 2
│                                                                             │
│                                                                             │
│                                                                             │
│                                                                             │
│                                                                             │
│                                                                             │
│                                                                             │
│                                                                             │
│                                                                             │
│                                                                             │
│                                                                             │
│                                                                             │
│                                                               2             │
│                                                                             │
│           \___/                                             \___/           │
│ ════════════════════════════════════   ═══════════════════════^════════════ │
              1
0.125 s, 0 held + 1 flying + 1 dropped = 2, last drop: unseen
│                                                                             │
│                                                                             │
│                                                                             │
│                                                                             │
│                                                                             │
│                                                                             │
│                                                                             │
│                                                                             │
│                                                                             │
│                                                                             │
│                                                                             │
│                                                                             │
│                                                                             │
│                                                                             │
│           \___/                                             \___/           │
│ ════════════════════════════════════   ═══════════════════════^════════════ │
              1                                                 2
0.150 s, 0 held + 0 flying + 2 dropped = 2, last drop: unseen
│                                                                             │
│                                                                             │
│                                                                             │
│                                                                             │
│                                                                             │
│                                                                             │
│                                                                             │
│                                                                             │
│                                                                             │
│                                                                             │
│                                                                             │
│                                                                             │
│                                                                             │
│                                                                             │
│           \___/                                             \___/           │
│ ════════════════════════════════════   ════════════════════════════════════ │
                                                                2
0.175 s, 1 held + 0 flying + 1 dropped = 2, last drop: unseen
│                                                                             │
│                                                                             │
│                                                                             │
│                                                                             │
│                                                                             │
│                                                                             │
│                                                                             │
│                                                                             │
│                                                                             │
│                                                                             │
│                                                                             │
│                                                                             │
│                                                                             │
│                                                                             │
│           \_1_/                                             \___/           │
│ ════════════════════════════════════   ════════════════════════════════════ │

0.200 s, 2 held + 0 flying + 0 dropped = 2, last drop: unseen
│                                                                             │
│                                                                             │
│                                                                             │
│                                                                             │
│                                                                             │
│                                                                             │
│                                                                             │
│                                                                             │
│                                                                             │
│                                                                             │
│                                                                             │
│                                                                             │
│                                                                             │
│             1                                                               │
│           \___/                                             \___/           │
│ ════════════^═══════════════════════   ════════════════════════════════════ │

0.225 s, 1 held + 1 flying + 0 dropped = 2, last drop: unseen
│                                                                             │
│                                                                             │
│                                                                             │
│                                                                             │
│                                                                             │
│                                                                             │
│                                                                             │
│                                                                             │
│                                                                             │
│                                                                             │
│                                                                             │
│                                                                             │
│             1                                                               │
│                                                                             │
│           \___/                                             \_2_/           │
│ ════════════^═══════════════════════   ════════════════════════════════════ │

0.250 s, 1 held + 1 flying + 0 dropped = 2, last drop: unseen
│                                                                             │
│                                                                             │
│                                                                             │
│                                                                             │
│                                                                             │
│                                                                             │
│                                                                             │
│                                                                             │
│                                                                             │
│                                                                             │
│                                                                             │
│                                                                             │
│             1                                                               │
│                                                               2             │
│           \___/                                             \___/           │
│ ════════════^═══════════════════════   ═══════════════════════^════════════ │

0.275 s, 0 held + 2 flying + 0 dropped = 2, last drop: unseen

   0.102 s  ball 1, the 2 on beat 1: DROPPED, unseen. It came down at -299 mm, but was expected at -300 mm after 0 sightings.
   0.145 s  ball 2, the 2 on beat 2: DROPPED, unseen. It came down at 303 mm, but was expected at 300 mm after 0 sightings.
   0.200 s  ball 1 is put back in the left cup on beat 5
   0.250 s  ball 2 is put back in the right cup on beat 6

Lasted    6 beats, 0.275 s
Throws    4
Catches   0, and a cup that stood still would have missed 0 of them
Drops     2 in all, 2 put back
Balls     0 held + 2 flying + 0 dropped = 2
