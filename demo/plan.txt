4 shots: 2 as wanted, 2 reduced, 0 left out.

SHOT        ARTIST  DUE         FRAMES       QUALITY  MINUTES  OUTCOME
harbor_010  Ana     2027-01-09  1001-1072    full        1800  final, as wanted
harbor_020  Bo      2027-01-09  1001-1096    draft        288  reduced
meadow_110  Cy      2027-01-09  1001-1120    preview      960  as wanted
meadow_120  Di      2027-01-12  1001-1199x2  preview      600  reduced

HELD BACK   NEXT STEP       MINUTES SHORT
harbor_020  1001-1096 full  arnold license 312, houdini license 30
meadow_120  1001-1200 full  machines 2178, arnold license 2848, meadow budget 2960

SIMULATION  QUALITY  MINUTES  CHARGED TO
ocean       full         300  harbor
foam        draft         30  harbor

LIMIT            USED  AVAILABLE
machines         3978       5200
arnold license   3648       4200
houdini license   330        450
harbor budget    2418       4000
meadow budget    1560       2000
