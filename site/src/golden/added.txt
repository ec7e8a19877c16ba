closet-2 27c2e71b5778 BAT WET HUM HIT TAB TUB MET HAW BUT
closet-20 94886530ab8b SUM RAY ASK VET ARK SAY
closet-27 d01c32fe28b3 OAR BAT ELM GAS TAB SAG AGO ABS ART RAT TAR TAG RAG OAT LAT GEM TAO ALE TOM LEA
closet-34 89372050a6e8 RAW HAT ICY JUG WAR RAY CAW HIT AHI TRY
closet-35 3178ba52dcf5 SUN WIN VET BAT TAB WIT BAN NAB ABS NUN
closet-36 e21e16697a14 LAY OAK TRY LOT ARK TOY
office-7 7e9ae01237a5 BEAT MALE YOGA FREE REEF MEAL FAME ABLE TREE MATE MEAT TAME TEAM LAME BALE ABET BATE BETA BEEF LAMA BEET
office-11 8346754ccea8 LOAF RIPS GREW WAKE WEAK SLOW PAIR FAKE LOWS OWLS FOAL AWOL
office-14 0888e1df2013 WIRE SLAP DISH PITY LAPS PALS ALPS WEIR RIPS APES WITH IDLY PEAS HAIR PEPS WITS HIRE APPS PAPS RISE WIPE PARS THIS HITS RAPS RASP SPAR AIRS PIES WHIT APSE HEIR IRES SARI SIRE
office-17 f91c9a435a75 AXLE CENT HUNT DIRT DINT HURT THRU
office-25 6cd2dc0a7a45 ALSO FOUR HARE ROOF HEAR SOUR LOAF RHEA FOAL OURS ORAL FUSE HOAR ROSE SOFA ROLE SORE FLEA LEAF EARS FOOL FOUL ERAS ORES FORE FOES LORE ARES OAFS ROES SEAR
office-26 ae85c44bcd18 BUCK TENT BIND HONK THEN KNOT BOND KNIT DINT BENT
office-28 3d67abe3ced7 SHIP ROAD HAIR BONE HIPS PISH DIPS HOAR
office-35 9d86e2851c31 CAGE FORM BEAN STEM FROM BANE ACRE FAME BONG CARE CART SEEM CASE TERM RACE ACES CAST MERE ACTS CATS SCAT
