closet-1 c80f4627f878 BAD FLY RUB DAY BUR DAB
closet-2 5d47528911bd BAT WET HUM HIT TAB
closet-3 40a5767380be ACT EAR GUN BUS ERA AGE CAR NUT CAT EAT TEA SUB GNU ARE TUN ARC ATE ETA
closet-4 5c8fa1bd6d9a FIN LOG WAY FUR YAW
closet-5 f7318ddd5721 DOT PIT NOW NEW OWN TIN PEW TIP WIN TON PET WON NOT NIT
closet-6 7af62f551f13 NUT CAB SAP DIE SEA DIP SPA ASP TUN
closet-7 c782979bb1cc WAG EAT DIG BAR TEA BRA ATE ETA
closet-8 35924acdef30 SAP KIT BUN HUG SPA UGH NUB ASP
closet-9 a4ab0182059f FEW ANY SIX TUB BAY NUT BUT TUN NAY
closet-10 b88c4b073b5d NOD ANT FUR ELM TAN ROD FUN ROT AND TON DON NOT
closet-11 0b92fc50f0da LAP DAM SEW FRY MAD PAL ALP
closet-12 f765f29d26c3 FUR HIT PIG RAG
closet-13 61f655a6f9fe RAG OAK WAG TIE
closet-14 a60d56e931df USE BIN OAT RAW WAR TAO NIB SUE
closet-15 df447516dc90 BIN NAP EAT GAS TAG SEA TEA PAN TIN BAG SAG ATE ETA GAB NIB NIT
closet-16 c89566e4f5c8 LOT RUG WEB INK KIN
closet-17 50304d23ca48 SUN HUG SOY AIM UGH
closet-18 15b69f91589e NUN SIP PET FLY NUT PEN PIN SUN PIT TIP PSI TUN NIP
closet-19 f647f908c344 INK PEN DAM LAB MAD KIN
closet-20 8ee7700b825c SUM RAY ASK VET
closet-21 7d5689837fbe BIN CUE SIN TIE INS NIB
closet-22 48439434c239 ELF EAT PUB RAW WAR TEA ATE ETA
closet-23 89ccc25312da TUB LET DEW JAM WED BUT
closet-24 1c0ed8d5923f BED RUB HOW DOT WHO BUR DEB
closet-25 75a070c2d768 LOW HAY OUT CUP OWL
closet-26 1e17d4842e43 FEW HOT ASH KIT HAS THO
closet-27 ce6d579bf962 OAR BAT ELM GAS TAB SAG
closet-28 6b1edd6bf1cc BID PAD JAW HEM MEH
closet-29 5206af76dd93 HOW CUE FUN BET WHO
closet-30 762362602bc6 JAB FIR PUN LOT FUN RIP
closet-31 140fcd6f6838 VOW BIB WAG NUN BUN BIN WIG BAN NIB NAB NUB
closet-32 c2e885484840 AIM NAP BIN JET PAN NIB
closet-33 f5c5a95cf80a ASK JOY NAP BIT PAN PIT BAN TIP NAB
closet-34 7effbee4f042 RAW HAT ICY JUG WAR
closet-35 64a4a18ac907 SUN WIN VET BAT TAB WIT BAN NAB
closet-36 9ff60c015e06 LAY OAK TRY LOT
closet-37 2aeab1e8e823 COG FAT FUR HIP PHI AFT
closet-38 2ffa4b35ac0b TAX ROD RUB NEW BUR
closet-39 ddacb122a93b OLD BUS FEW JAW SUB
closet-40 4dfe0a322d0f WIT VET USE BOW SUE
office-1 e2306b44a552 CHEW DEEP FERN WILD
office-2 3756d283b928 SLID BLUR COLD FLIP LIDS CLOD BURL
office-3 f90be20f4d60 LENS CHAP NONE LINE LIEN NEON
office-4 3fbb9af40d20 CALL WORK HEEL PINK CLAP KILN LINK LICK ORAL WHEN KELP RAIL LOCK HEWN LAIR LIAR LIRA RIAL
office-5 d8bc2a6657bb RUIN IRON VENT PAVE VAPE NOIR
office-6 5937a7704738 PIPE OVER GIRL TWIN ROVE
office-7 7a8b620c6cdd BEAT MALE YOGA FREE REEF MEAL FAME ABLE TREE MATE MEAT TAME TEAM LAME BALE ABET BATE BETA
office-8 10be37b5cf91 CURL FLEW KNOW COPE WONK
office-9 69de2f9a26b5 TALK LIFT PLUS IDLE DELI LIED FLIT
office-10 bf08a3eaec32 RISK RAFT SOCK SLIP LIPS LISP FRAT IRKS
office-11 873fb4f9d199 LOAF RIPS GREW WAKE WEAK SLOW PAIR FAKE LOWS OWLS FOAL
office-12 845ff49c492c ZONE BOAT PAIL MOVE
office-13 0e86e7600931 FULL TYPE GRIP CLOG PRIG
office-14 b07f847290dc WIRE SLAP DISH PITY LAPS PALS ALPS WEIR
office-15 4b2a478381dd BANK MONK HOLY CALF
office-16 c004ef1e16eb FOUL HIKE NONE HOOP POOH NEON
office-17 eff5d156d036 AXLE CENT HUNT DIRT
office-18 89c5e18fde81 BARN CALL CUBE LIMP BEAN CURB CLAN ABLE BALE BANE BRAN
office-19 b5cea89e97cc NICE ZERO MANE SONG MEAN NAME AMEN
office-20 bc1305598ce9 LANE FERN IRON WHIM LEAN NOIR
office-21 2a732aa57a32 DUKE TRAY ACID WISH ARTY
office-22 03f6b8de6056 WARP HURL BLOW PECK BOWL WRAP
office-23 4d4aa5d9134c NOUN THAW GULF SLOW LOWS OWLS WHAT
office-24 772b269a16eb BUNK SOUR VEST WINK VETS OURS
office-25 737650febb16 ALSO FOUR HARE ROOF HEAR SOUR LOAF RHEA FOAL OURS
office-26 61d78df74bd6 BUCK TENT BIND HONK THEN KNOT BOND KNIT
office-27 ca4b041e64c0 FLOW LENS SORT SURF FURS ROTS WOLF WREN LOSS LOFT ROWS FOWL
office-28 e13eff414a9f SHIP ROAD HAIR BONE HIPS PISH
office-29 a0ddbde42e80 PAGE DARK THEN WORK WEEK HANG PORT GAPE
office-30 0ace3fa30606 CALM FOLK BUMP RENT CLAM CLAN TERM TERN
office-31 2e94569989f3 KNEW KNOT GIRL FIRM
office-32 9d7e4a193bdb KNOB FROG HAND LOVE GOLF OVER VOLE ROVE FLOG BONK
office-33 19b9f9c8b9fc LARK PITY HUGE FOOD LOAD FORK
office-34 8b9171f3e371 TALL HURT LOVE HAWK VOLE THRU
office-35 190a5253609c CAGE FORM BEAN STEM FROM BANE
office-36 9744caf9babb EVIL COLD FUZZ FONT LIVE VEIL CLOD VILE
office-37 282ec79fa379 GRIT DUCK TICK DENY GIRT TRIG
office-38 a2e44f9f8d70 BEAT EXAM KNOT FORM FROM ABET BATE BETA
office-39 b88f728b5116 HOWL GREW TWIN LICK WREN TWIG
office-40 887533a8ce5d PLOW RAKE FOUR LOOM
exchange-1 995f98a2da0f DUSTY FOCUS REACH RIGHT STUDY GIRTH
exchange-2 68fdee6c8d28 MOVIE TUNER AHEAD WOVEN
exchange-3 4edb3e324959 FAINT STINK RAPID FLASH KNITS SKINT
exchange-4 cfc4a8c39703 MEDAL SLACK FAULT WHERE LACKS HEWER CALKS LAMED
exchange-5 591713330c7f CIGAR THERE OFTEN BLUSH THREE ETHER
exchange-6 be13f38bd6ef CHALK GRILL WHINE TOUCH THANK WHILE COUCH
exchange-7 d311d7c14252 PLANT SHORT QUAKE FLAME
exchange-8 1894df8998df FLINT ROUND STRAY VOCAL TRAYS ARTSY SATYR
exchange-9 e43c167413df MANOR INLET GROWN WORLD WRONG ROMAN
exchange-10 9de746e5f978 SWEAT POINT PIVOT MOUSE WASTE MOUES PINOT PINTO PITON
exchange-11 a456e424ffa1 FLOAT MAYOR HUSKY RALLY MORAY ALOFT
exchange-12 58f11f7a068d WAGER ACTOR CURVE FLUTE CARVE COURT CRAVE
exchange-13 556b93261138 BLADE THROW ARGUE LUNAR WORTH ULNAR AUGER BALED
exchange-14 9eadb436eb00 SPOKE LOOSE GROOM CRUEL POKES LUCRE ULCER
exchange-15 af6c76a8e1c4 HOUND KNOWN THICK CYCLE
exchange-16 83f5778be2fd BLUSH EAGLE THERE MATCH THREE ETHER
exchange-17 fd51e7008fc8 CRAWL DRANK FLESH PRIOR SHELF
exchange-18 9edc8321117b GRAZE SALAD RAINY WIPER GAZER
exchange-19 c33fa855b3d8 CHICK VERGE QUERY ABOUT
exchange-20 33a3814d8ec5 ROVER SUITE BLUSH TWINE
exchange-21 2f4c73f50460 HOUSE TAPER QUICK CRANE NACRE PRATE
exchange-22 399cb80007c4 CRUMB FRONT AGILE PHONE
exchange-23 69eef45c79b1 FLINT SMELL SLICE QUICK
exchange-24 41b04049c077 LORRY QUACK RADIO DINER
exchange-25 ef72c87c018a BLANK THIEF ALLOW THEME
exchange-26 2ea0a99dce53 TOWER YACHT CREAM JEANS WROTE
exchange-27 ba859e30ed63 GROWL SUSHI WIDTH CROWD
exchange-28 a59d05b605ae CIVIL CLIFF SMART ICING FILMS CRAFT MARTS TRAMS
exchange-29 415e08a17ab1 BRINK JOLLY LATCH SLOPE POLES LOPES
exchange-30 3d2cb7d238d6 BROTH TOKEN POKER ORBIT THROB
exchange-31 6b6d9e5a29e0 PHOTO RULER BLEND CRAZY
exchange-32 b2200372c514 QUILT HEAVY MERCY SNARL
exchange-33 0cdb1ca44ffa TENTH MAKER TRULY CHAIR
exchange-34 1b6f913e88b8 ATTIC WORKS SMOKY PILOT TWIRL STOCK PATIO TACIT
exchange-35 b570eb1b7d43 FABLE FIGHT FRUIT ALTAR
exchange-36 9f7e711f1bea REIGN OUGHT WIDEN HAULS TOUGH RINSE LAUGH SIREN HULAS WINED REINS RESIN RISEN
exchange-37 a7aad2895105 FAULT BRING FLICK CROWN
exchange-38 af6304d1b684 CLAIM REPLY RIVER ABOVE
exchange-39 9d0d8ec6267b GLEAM ZEBRA FOUND CROOK BRAZE
exchange-40 45e14ae48b86 DRANK GREED COUGH TOKEN EDGER
