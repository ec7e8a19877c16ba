FUSSY COUCH THIRD GREAT 3200 0320 2003 0032
WOMEN VENUE AVOID EARTH 2003 0302 3020 0230
FIFTH SNAIL PANDA SKIRT 3002 0203 2030 0320
SLEEK ADULT CAMEL WHARF 0302 2030 3200 0023
FORGE SHEET BLUNT CHAIR 2030 0302 0023 3200
HUTCH WHIRL LOGIC ANKLE 2003 0230 0302 3020
THORN SQUAT MAPLE FLAKE 2300 0230 3002 0023
ANVIL STUDY FRONT CAROL 3002 0230 2300 0023
DROWN TROLL WAGON MINER 0032 0203 3020 2300
SWEPT PATIO SNOUT MOVIE 3020 2300 0203 0032
SHAFT ALLOY MURKY ROYAL 3020 0302 0230 2003
GRACE TRUCE AWFUL VOTER 3200 0032 2003 0320
LOWER BADGE HAUNT RURAL 2300 3020 0203 0032
ROGUE COLOR SMOKE SLOPE 0032 0203 3020 2300
THINK CLOWN DECOY CHUNK 0230 0302 2003 3020
THUMB TEACH AGREE SHELL 2003 0032 0320 3200
FLARE CRASH PROWL DRINK 0230 3020 2003 0302
GRAIN AWARE PRIZE SADLY 2030 0203 3002 0320
EVERY QUICK TOUCH BARGE 0230 3020 2003 0302
RENEW BUILT VOTER SUSHI 2003 0032 3200 0320
QUITE CREAK OUNCE SHARP 0230 0023 3002 2300
BUNCH PRONE FLOAT GRIME 3002 0203 0320 2030
QUILL SCENT FLICK SLIME 0203 2030 3002 0320
DRONE DIARY QUIRK CAROL 0023 2030 0302 3200
BLAME FLOAT WHEEL THINK 3101 0131 0023 2300
MARCH CRATE ENJOY WASTE 0320 1130 1103 3002
WIDOW SCOWL SHRUG THIRD 0023 3101 2300 0131
FIRST CLAIM CIVIC FLING 1130 0320 3002 1103
JELLY SPOIL BLANK TORCH 0302 1103 3020 1130
BROKE PHOTO BRINK OTTER 1031 3020 0203 1301
RAZOR DEPTH NOBLE CURLY 1103 3020 1130 0302
LYRIC RHYME QUEST NAVAL 2030 0311 3011 0203
ENTER TRIAL HATCH MURKY 3101 0131 2003 0320
CROOK MISTY POLKA TWIST 1310 0032 1013 3200
TRAIT FAITH BLUFF GLARE 1130 0302 3020 1103
THIGH WOUND LUNAR SIEGE 0311 0230 2003 3011
TRAIN BLUFF CLOCK WRING 2300 3110 0032 0113
VIPER BERRY LLAMA VOICE 0320 0131 3101 2003
ALARM FROZE GECKO BOUND 3101 0320 2003 0131
GREEN TRADE DOUGH KNOCK 1310 3002 0230 1013
